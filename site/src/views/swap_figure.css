.swaps { --label: 2rem; position: relative }
.swaps :global(.timeline) { --row: clamp(1.7rem, 6.5svh, 3.4rem) }

/* Lanes are a fixed distance apart, which is how far a piece slides. */
.swaps :global(.lane) { align-content: end; display: grid; height: calc(var(--row) + var(--label)); margin: 0 }
.swaps :global(.bar) { font-size: 1rem; z-index: 1 }
.swaps :global(.lane-label) { background: var(--sheet); justify-self: start; z-index: 1 }

.sliding { translate: 0 calc(var(--slide) * (var(--row) + var(--label))) }
.spent { opacity: 0.45 }

/* This band runs from the end of the rule's piece to the end of the reader's. */
.marks { inset: 1.2rem 2.5rem 0 0; position: absolute; z-index: 1 }

.slack {
  --glide: 0.4s;
  background: color-mix(in srgb, var(--rule) 14%, transparent);
  border-left: 2px dashed var(--rule);
  border-right: 2px dashed var(--yours);
}

@media (prefers-reduced-motion: reduce) { .sliding { translate: none } }
@media (max-height: 42rem) { .swaps { --label: 1.4rem } }

/* A faded letter would be hard to read. */
@media (forced-colors: active) {
  .swaps .spent { background: Canvas; box-shadow: none; color: CanvasText; opacity: 1; outline: 1px dashed; outline-offset: -1px }
}
