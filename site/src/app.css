.masthead {
  align-items: end;
  display: grid;
  gap: 0.75rem 3rem;
  grid-template-columns: auto 1fr;
  padding: 2.5rem 0 1.5rem;
}

h1 { font-size: clamp(2rem, 4.6vw, 3.5rem); line-height: 1.15 }

h1 em {
  color: var(--red-pen);
  text-decoration: underline wavy 2px;
  text-decoration-skip-ink: none;
  text-underline-offset: 0.24em;
}

.masthead .prose { font-size: 1.1rem; line-height: 1.4 }

.chapter { display: grid; gap: 1.1rem; grid-template-columns: minmax(0, 1fr); margin-top: 5.5rem; outline: none; scroll-margin-top: 1.5rem }
.chapter h2 { font-size: clamp(1.7rem, 3.4vw, 2.4rem); line-height: 1.15; margin-top: -0.9rem }

@media (max-width: 56rem) {
  .masthead { grid-template-columns: 1fr; padding-top: 1.5rem }
}
