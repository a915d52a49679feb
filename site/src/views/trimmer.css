.trimmer { --glide: 0.7s }
.trimmer :global(.timeline) { --row: clamp(1.35rem, 3.3svh, 1.95rem) }

/* Only the story scrolls, so the buttons above and below it stay in view. It reaches into the
   dialog's padding, or it would clip the first hour of the axis. */
.trimmer[open] { display: flex; flex-direction: column; gap: 1rem }
.trimmer > :global(*) { flex: none; margin-block: 0 }
.trimmer > .story { display: grid; flex: 0 1 auto; gap: inherit; margin-inline: -0.5rem; overflow-y: auto; padding-inline: 0.5rem }

.trimmer > :global(.bottom) { flex-wrap: wrap; justify-content: end }
input { flex: 1 1 14rem; margin-right: 1rem }
.caption { min-height: 6.2rem }
.moral { font-size: 1.2rem; line-height: 1.35; margin-top: 0.3rem }

@media (max-width: 40rem) {
  .trimmer[open] { gap: 0.4rem }
  .trimmer :global(.rows) { --row: clamp(1.1rem, 12rem / var(--count), 1.6rem) }
  .trimmer :global(.rows .span) { inset-block: 2px 1px }
  .trimmer :global(.note) { min-height: 2lh }
  .caption { min-height: 9.7rem }
  .trimmer :global(h2) { line-height: 1.2 }
  .moral { font-size: 1.05rem }
}
