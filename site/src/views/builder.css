.builder {
  align-items: center;
  border-bottom: 1px solid var(--edge);
  display: flex;
  flex-wrap: wrap;
  gap: 0.5rem;
  grid-column: 1 / -1;
  padding-bottom: 0.9rem;
}

.preference { align-items: center; display: flex; gap: 0.4rem }
.preference span { font: italic 1.1rem var(--font-heading); width: 2.4rem }
select { width: 10.5rem }
.note { flex-basis: 100% }
