.frame { background: var(--sheet); color: var(--ink); max-width: calc(100vw - 1rem); width: 46rem }
.top, .bottom { align-items: center; display: flex; gap: 0.6rem; justify-content: space-between }
h2 { font-size: 1.6rem }

@media (max-width: 40rem) {
  .frame { padding: 0.75rem 1rem }
  h2 { font-size: 1.15rem }
}
