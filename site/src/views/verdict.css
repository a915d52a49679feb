.verdict {
  align-content: center;
  background: var(--paper);
  border-radius: 0.5rem;
  display: grid;
  gap: 0.6rem;
  min-height: 9rem;
  padding: 0.9rem 1rem;
  transition: background-color 0.3s;
}

.verdict strong { display: inline-block; font: 700 1.3rem var(--font-heading); margin-bottom: 0.4rem }
.broken { background: color-mix(in srgb, var(--red-pen) 9%, var(--sheet)) }

.verdict .stamp {
  animation: stamp 0.25s ease-out;
  border: 3px double;
  border-radius: 0.3rem;
  color: var(--red-pen);
  font: 800 1rem var(--font-sans);
  letter-spacing: 0.08em;
  padding: 0.25rem 0.6rem;
  rotate: -2.5deg;
  text-transform: uppercase;
}

@keyframes stamp { from { opacity: 0; scale: 1.7 } }

.turns { font-size: 0.88rem }
.turns ol { list-style: decimal; margin: 0.4rem 0; padding-left: 1.5rem }
.turns .note { font-size: 0.78rem }
