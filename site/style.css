@import "stet/look";

@palette { color: #2b4fb3; gray: warm; buttons: ink }

/* The page is an exercise book, with squared paper, blue ink and the coach's red pen. */
:root {
  --font-heading: "Iowan Old Style", "Palatino Linotype", Palatino, Georgia, "Liberation Serif", serif;
  --font-sans: -apple-system, "Segoe UI", Roboto, "Helvetica Neue", "Liberation Sans", sans-serif;
  --paper: light-dark(#f7f2e7, #171614);
  --sheet: light-dark(#fffdf8, #201f1c);
  --squares: light-dark(#dfe7f1, #2d3036);
  --edge: light-dark(#ddd4c0, #3b3832);
  --ink: light-dark(#23211d, #eee9de);
  --pencil: light-dark(#686255, #a9a395);
  --red-pen: light-dark(#c4281f, #ff8a7d);
  --rule: #f3ae45;
  --best: light-dark(#1c765f, #62c9a9);
  --yours: light-dark(#2b4fb3, #94b0ff);
  --idle: light-dark(#e9e4d8, #3a3833);
}

html, body { background: var(--paper); color: var(--ink) }
main { max-width: 74rem; margin: 0 auto; padding: 0 clamp(0.75rem, 3vw, 2rem) 4rem }
h1, h2, h3, p, figure { margin: 0 }
h1, h2, h3 { font-family: var(--font-heading); letter-spacing: -0.01em }
s { text-decoration: line-through 2px var(--red-pen) }

.prose { font: 1.2rem/1.5 var(--font-heading); max-width: 44rem }
.note { color: var(--pencil); font-size: 0.85rem }

/* What the coach writes in your book. */
.handwriting { color: var(--red-pen); font: italic 1.05rem/1.3 var(--font-heading) }

.kicker {
  color: var(--red-pen);
  font: 700 0.72rem var(--font-sans);
  letter-spacing: 0.12em;
  text-transform: uppercase;
}

.leaf {
  background: var(--sheet);
  border: 1px solid var(--edge);
  border-radius: 0.6rem;
  box-shadow: 0 8px 24px -16px #3a2a0a55;
  padding: clamp(0.75rem, 2vw, 1.25rem);
}

/* A figure with its commentary beside it, or below it on a narrow screen. */
.spread { display: grid; gap: 1.25rem 2rem; grid-template-columns: minmax(0, 1fr) 19rem }

@media (max-width: 56rem) {
  .spread { grid-template-columns: minmax(0, 1fr) }
  .prose { font-size: 1.1rem }
}

/* Notices move into an open dialog and would lie over its controls, so they're hidden until it closes. */
dialog :is(.toasts, #notices) { display: none }

/* Anything that covers the hours from --start to --end of a timeline's track. */
.span {
  inset-block: 4px 3px;
  left: calc(100% * var(--start) / var(--hours) + 1px);
  position: absolute;
  transition: left var(--glide, 80ms), width var(--glide, 80ms), background-color 0.2s, opacity 0.4s;
  width: calc(100% * (var(--end) - var(--start)) / var(--hours) - 1px);
}

@media (prefers-reduced-motion: no-preference) { html { scroll-behavior: smooth } }

@media (prefers-reduced-motion: reduce) {
  * { animation: none !important; transition: none !important }
}
