.toolbar { align-items: center; display: flex; flex-wrap: wrap; justify-content: space-between; margin-top: 0.7rem }
