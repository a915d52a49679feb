.stairs { height: 9rem; margin: 1.4rem 2.5rem 0.3rem 0; position: relative }

.stair {
  background: color-mix(in srgb, var(--best) 35%, var(--sheet));
  border-radius: 3px 3px 0 0;
  bottom: 0;
  cursor: pointer;
  height: calc(2px + 100% * var(--score) / var(--tallest));
  left: calc(100% * var(--start) / var(--hours));
  position: absolute;
  transition: height 0.3s, background-color 0.15s;
  translate: -50%;
  width: 3.4%;
}

.stair span { font-size: clamp(0.5rem, 1.3vw, 0.8rem); inset: auto -50% 100%; position: absolute; text-align: center }
.now { background: var(--best); font-weight: 700 }
.later { background: var(--idle); color: var(--pencil) }

/* The slider is wider than the stairs by one thumb, so that the thumb lines up with its hour. */
input { margin: 0 0 0 -8px; width: calc(100% - 2.5rem + 16px) }

.options { align-content: start; display: grid; gap: 0.5rem }
h3 { font-size: 1.6rem }
.options p { background: var(--paper); border-radius: 0.4rem; font: 1.1rem var(--font-heading); padding: 0.55rem 0.8rem }
.options .winner { background: var(--best); color: var(--sheet) }

/* A high-contrast theme takes away the backgrounds that draw the steps and mark the winner. */
@media (forced-colors: active) {
  .stair { border: 1px solid }
  .now { background: Highlight }
  .later { border-style: dashed }
  .winner { outline: 2px solid }
}
