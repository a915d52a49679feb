.trimmer { --glide: 0.7s; background: var(--sheet); color: var(--ink); max-width: calc(100vw - 1rem); width: 46rem }
.trimmer :global(.timeline) { --row: clamp(1.35rem, 3.3svh, 1.95rem) }
.top, .bottom { align-items: center; display: flex; gap: 0.6rem; justify-content: space-between }
.bottom { flex-wrap: wrap; justify-content: end }
.bottom input { flex: 1 1 14rem; margin-right: 1rem }
h2 { font-size: 1.6rem }
.caption { min-height: 6.2rem }
.moral { color: var(--red-pen); font: italic 1.2rem/1.35 var(--font-heading); margin-top: 0.3rem }

@media (max-width: 40rem) {
  .trimmer :global(.note) { min-height: 2lh }
  .caption { min-height: 9.7rem }
  .moral { font-size: 1.05rem }
}
