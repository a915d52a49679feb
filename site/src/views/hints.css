p { margin-top: 0.6rem }
