.commentary { align-content: start; display: grid; gap: 0.5rem }
.prose { min-height: 5.6rem }
.blocked { opacity: 0.55 }
.choice { background: none; border-radius: 0.35rem; cursor: pointer; height: auto; min-height: 0 }
.choice:hover { box-shadow: 0 0 0 2px var(--yours) }

/* A faded letter would be hard to read, and the button's own border would hide the bar's. */
@media (forced-colors: active) {
  .bar.blocked { box-shadow: none; opacity: 1; outline: 1px dashed; outline-offset: -1px }
  .choice { border: none }
}
