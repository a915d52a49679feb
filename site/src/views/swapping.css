.swapping { background: var(--sheet); color: var(--ink); max-width: calc(100vw - 1rem); width: 46rem }
.top, .bottom { align-items: center; display: flex; gap: 0.6rem; justify-content: space-between }
h2 { font-size: 1.6rem }
h3 { font-size: 1.2rem; margin-bottom: 0.3rem }
.caption { min-height: 5.5rem }
.clash { outline: 2px solid var(--red-pen); outline-offset: 1px; z-index: 1 }

@media (max-width: 40rem) {
  .swapping { padding: 0.75rem 1rem }
  .caption { min-height: 7.5rem }
  h2 { font-size: 1.15rem }
}

@media (forced-colors: active) { .clash { outline-color: CanvasText } }
