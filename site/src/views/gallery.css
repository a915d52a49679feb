.gallery { display: grid; gap: 1rem; grid-template-columns: repeat(auto-fit, minmax(min(19rem, 100%), 1fr)) }
.exhibit { display: flex; flex-direction: column; gap: 0.6rem }
.exhibit :global(.timeline) { --row: 1.6rem }
.exhibit :global(.rows) { --row: clamp(1.3rem, 9rem / var(--count), 2.6rem) }
.leaf > button { align-self: start; margin-top: auto }
.exhibit :global(.note:empty) { display: none }
h3 { font-size: 1.2rem }
.touching { font-weight: 600 }

.gaps label { font-weight: 600; padding-block: 0.4rem; width: fit-content }

.missing {
  align-items: center;
  border: 2px dashed var(--edge);
  border-radius: 0.6rem;
  justify-content: center;
  padding: 1.5rem 1rem;
}

.own { display: grid; gap: 0.5rem; grid-template-columns: minmax(0, 1fr); margin-top: 1rem; outline: none }
.own > h3 { font-size: 1.5rem }

/* A lone entry keeps to one column, as the cases above do. */
.own .gallery { grid-template-columns: repeat(auto-fill, minmax(min(19rem, 100%), 1fr)) }
.top { align-items: start; display: flex; gap: 0.5rem; justify-content: space-between }
.top button { flex: none }
