.gallery { columns: 19rem; gap: 1rem }
.exhibit { break-inside: avoid; display: flex; flex-direction: column; gap: 0.6rem; margin-bottom: 1rem }
.exhibit :global(.timeline) { --row: 1.6rem }
.leaf button { align-self: start }
.exhibit :global(.note:empty) { display: none }
h3 { font-size: 1.2rem }
.moral { color: var(--red-pen); font: italic 1.05rem/1.3 var(--font-heading) }

.missing {
  align-items: center;
  border: 2px dashed var(--edge);
  border-radius: 0.6rem;
  justify-content: center;
  padding: 1.5rem 1rem;
}
