.tallies { display: grid; gap: 0.5rem 1.5rem; grid-template-columns: repeat(4, 1fr); margin-top: 1.2rem }
.tally { align-content: end; display: grid; gap: 0.3rem; grid-template-rows: auto auto 1.3rem 1.5rem; justify-items: start }
.full-width { margin-top: 0.6rem }
.full-width .tally { grid-column: 1 / -1 }
h3 { font-size: 1.05rem }
svg { width: 100% }

.untested { fill: var(--idle) }
.passed { fill: color-mix(in srgb, var(--best) 32%, var(--sheet)) }
.failed { fill: var(--red-pen) }
.right { color: var(--best); font-weight: 700 }
.wrong { color: var(--red-pen); font-weight: 700 }

@media (max-width: 50rem) {
  .tallies { column-gap: 0.9rem; grid-template-columns: 1fr 1fr }
  .tally { font-size: 0.8rem }
  h3 { font-size: 0.95rem }
}
