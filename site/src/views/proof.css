/* The stage sticks at --top, and each scene takes --pace of scrolling. */
.scroller { --pace: 42svh; --top: max(0.5rem, 50svh - 16rem); position: relative }

/* The scenes begin --lead before the stage, which is when it sticks. But they never begin above the
   chapter's heading, or a reader who arrives there in a tall window would have missed the first. */
.scroller { --lead: min(var(--top), 8rem) }
.scroller::after { content: ""; display: block; height: calc((var(--scenes) - 0.7) * var(--pace) + var(--top) - var(--lead)) }

/* A scene shows when its stop is at the top of the window. */
.stops { position: absolute; top: calc(-1 * var(--lead)); width: 1px }
.stops div { height: var(--pace); scroll-margin: 0 }

.stage {
  display: grid;
  gap: 1.5rem 2rem;
  grid-template-columns: minmax(0, 1fr) auto;
  overflow-anchor: none;
  position: sticky;
  top: var(--top);
}

.stage::after {
  background: linear-gradient(90deg, var(--rule) calc(var(--progress) * 100%), var(--idle) 0);
  border-radius: 2px;
  content: "";
  height: 4px;
  inset: auto 0.6rem -2px;
  position: absolute;
}

.stage > :global(figure) { grid-column: 1 / -1 }
.argument { min-height: 8rem }
h3 { font-size: clamp(1.15rem, 2.6vw, 1.6rem); margin-bottom: 0.4rem }
abbr { color: var(--red-pen); font-style: italic; font-weight: 700; white-space: nowrap }

.stepper { align-items: center; align-self: end; display: flex; justify-content: center }
.stepper span { text-align: center; width: 7rem }

@media (max-width: 40rem) {
  .stage { gap: 0.75rem; grid-template-columns: minmax(0, 1fr) }
  .argument { min-height: 10.5rem }
  .argument .prose { font-size: 1rem }
}

/* On a phone that's turned on its side, the words go beside the figure. */
@media (max-height: 30rem) {
  .stage { gap: 0.5rem 1rem; grid-template-columns: 1fr 1fr }
  .stage > :global(figure) { grid-area: 1 / 1 / 3 / 2 }
  .argument { min-height: 12rem }
  .argument .prose { font-size: 1rem }
}

@media (forced-colors: active) {
  .stage::after { --idle: transparent; --rule: Highlight; forced-color-adjust: none }
}
