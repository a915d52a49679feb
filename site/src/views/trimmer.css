.trimmer { --glide: 0.7s; background: var(--sheet); color: var(--ink); max-width: calc(100vw - 1rem); width: 46rem }
.trimmer :global(.timeline) { --row: clamp(1.35rem, 3.3svh, 1.95rem) }

/* Only the story scrolls, so the buttons above and below it stay in view. It reaches into the
   dialog's padding, or it would clip the first hour of the axis. */
.trimmer[open] { display: flex; flex-direction: column; gap: 1rem }
.trimmer > * { flex: none; margin-block: 0 }
.trimmer > .story { display: grid; flex: 0 1 auto; gap: inherit; margin-inline: -0.5rem; overflow-y: auto; padding-inline: 0.5rem }

.top, .bottom { align-items: center; display: flex; gap: 0.6rem; justify-content: space-between }
.bottom { flex-wrap: wrap; justify-content: end }
.bottom input { flex: 1 1 14rem; margin-right: 1rem }
h2 { font-size: 1.6rem }
.caption { min-height: 6.2rem }
.moral { color: var(--red-pen); font: italic 1.2rem/1.35 var(--font-heading); margin-top: 0.3rem }

@media (max-width: 40rem) {
  .trimmer[open] { gap: 0.4rem; padding: 0.75rem 1rem }
  .trimmer :global(.rows) { --row: clamp(1.1rem, 12rem / var(--count), 1.6rem) }
  .trimmer :global(.rows .span) { inset-block: 2px 1px }
  .trimmer :global(.note) { min-height: 2lh }
  .caption { min-height: 9.7rem }
  h2 { font-size: 1.15rem; line-height: 1.2 }
  .moral { font-size: 1.05rem }
}
