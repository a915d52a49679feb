/* A finger that moves up or down still scrolls the page, unless it starts on an interval. */
.line { outline: none; position: relative; touch-action: pan-y; user-select: none }
.vacant { cursor: crosshair }

.invitation {
  color: var(--pencil);
  display: grid;
  font-size: 0.78rem;
  font-style: italic;
  height: 100%;
  place-content: center;
  pointer-events: none;
}

.vacant + .vacant:not(:hover) .invitation { opacity: 0 }

/* A piece is the part of an interval that takes the pointer and the keys. It lies over the bar. */
.piece { border-radius: 0.35rem; box-shadow: 0 2px 2px -1px #0005; container-type: inline-size; cursor: grab; touch-action: none; z-index: 1 }
.piece:hover, .held { box-shadow: 0 0 0 1.5px var(--ink), 0 4px 8px -2px #0005 }
.held { cursor: grabbing }

/* A grip lies mostly outside its bar, so that even a one-hour bar has a middle to hold. */
.grip {
  --inside: min(12px, 25%);
  align-content: center;
  color: transparent;
  cursor: ew-resize;
  font-size: 0.68rem;
  inset-block: -3px;
  position: absolute;
  width: calc(16px + var(--inside));
}

.grip-start { left: -16px }
.grip-end { right: -16px; text-align: right }
.piece:is(:hover, :focus-visible, .held) .grip { color: var(--pencil) }

.grip::after { border-inline: 1px solid #7a6a4a; content: ""; inset-block: 34%; position: absolute; width: 4px }
.grip-start::after { left: calc(14px + (100% - 16px) / 2) }
.grip-end::after { right: calc(14px + (100% - 16px) / 2) }

@container (max-width: 2.5rem) { .grip::after { display: none } }

.row-controls { align-items: center; display: flex; inset: 0 0 0 auto; position: absolute }

.row-controls button {
  border-radius: 0.3rem;
  color: var(--pencil);
  display: grid;
  height: 1.6rem;
  min-height: 0;
  place-content: center;
  width: 1.5rem;
}

.row-controls button:hover { background: var(--idle); color: var(--ink) }
.row-controls button:disabled { opacity: 0.3 }

.weigher b { text-align: center; width: 0.8rem }
.weigher { align-items: center; background: var(--paper); border-radius: 0.3rem; display: flex }
