p { color: var(--red-pen); font: italic 1.05rem/1.3 var(--font-heading); margin-top: 0.6rem }
