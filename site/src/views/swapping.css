h3 { font-size: 1.2rem; margin-bottom: 0.3rem }
.caption { min-height: 5.5rem }
.clash { outline: 2px solid var(--red-pen); outline-offset: 1px; z-index: 1 }

@media (max-width: 40rem) { .caption { min-height: 7.5rem } }
@media (forced-colors: active) { .clash { outline-color: CanvasText } }
