.timeline {
  --row: 1.95rem;
  --ruling: linear-gradient(90deg, var(--squares) 1px, transparent 0) 0 0 / calc(100% / var(--hours));
}

.axis {
  color: var(--pencil);
  font-size: 0.7rem;
  height: 1.2rem;
  margin-right: var(--gutter, 2.5rem);
  position: relative;
}

.axis span { left: calc(100% * var(--start) / var(--hours)); position: absolute; translate: -50% }

.track {
  background: var(--ruling);
  box-shadow: 1px 0 var(--squares), 0 1px var(--squares), inset 0 1px var(--squares);
  height: var(--row);
  position: relative;
  width: calc(100% - var(--gutter, 2.5rem));
}

.bar {
  align-items: center;
  border-radius: 0.35rem;
  container-type: inline-size;
  display: flex;
  font-size: 0.8rem;
  justify-content: center;
  overflow: hidden;
  user-select: none;
}

.weight { background: #8884; border-radius: 1rem; line-height: 1.35; margin-left: 0.3rem; padding: 0 0.35rem }

@container (max-width: 3.4rem) { .weight { background: none; font-size: 0.7rem; margin-left: 2px; padding: 0 } }
@container (max-width: 1.1rem) { .weight { display: none } }

.tone-idle { background: var(--idle); box-shadow: inset 0 0 0 1px #8a806a88; color: var(--ink) }
.tone-rule { background: var(--rule); box-shadow: inset 0 0 0 1px #a5660688; color: #2e1d00 }
.tone-best { background: var(--best); color: var(--sheet) }
.tone-yours { background: var(--yours); color: var(--sheet) }

.lane { margin-bottom: 0.4rem; position: relative }
.lane .track { background: var(--paper); border-radius: 0.4rem; box-shadow: none }
.lane-label { color: var(--pencil); font-size: 0.78rem; font-weight: 600 }

.score {
  bottom: 0;
  font: 700 1.6rem/var(--row) var(--font-heading);
  font-variant-numeric: lining-nums;
  position: absolute;
  right: 0;
  text-align: center;
  width: var(--gutter, 2.5rem);
}

.lane-best .score { color: var(--best) }
.lane-yours .score { color: var(--yours) }

/* A high-contrast theme takes away backgrounds and shadows, which are all that a bar is made of. So
   bars draw themselves, in the theme's colors. One that's taken is filled, and yours has stripes. */
@media (forced-colors: active) {
  .bar {
    background: Canvas;
    box-shadow: inset 0 0 0 1px CanvasText;
    color: CanvasText;
    forced-color-adjust: none;
  }

  .tone-rule { background: linear-gradient(Highlight, Highlight) Canvas; color: HighlightText }
  .tone-best, .tone-yours { background: CanvasText; color: Canvas }
  .tone-yours { box-shadow: inset 0 1px CanvasText, inset 0 -1px CanvasText, inset 0 3px Canvas, inset 0 -3px Canvas }
  .weight { background: none }

  /* The lines for the hours would go too. */
  .timeline { --squares: color-mix(in srgb, CanvasText 25%, Canvas) }

  .track::before {
    background: var(--ruling);
    box-shadow: 1px 0 var(--squares);
    content: "";
    forced-color-adjust: none;
    inset: 0;
    position: absolute;
  }

  .lane .track::before { content: none }
}
