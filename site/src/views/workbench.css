.workbench { outline: none; scroll-margin-top: 1rem }

.workbench :global([role="tablist"]) {
  border: 0;
  box-shadow: none;
  display: grid;
  gap: 0.5rem;
  grid-template-columns: repeat(auto-fit, minmax(9rem, 1fr));
  overflow: visible;
}

.workbench :global([role="tab"]) {
  border: 1px solid var(--edge);
  border-radius: 0.5rem;
  box-shadow: none;
  color: var(--ink);
  display: grid;
  font: 700 1.05rem/1.25 var(--font-heading);
  gap: 0.1rem;
  height: auto;
  justify-content: start;
  padding: 0.55rem 0.8rem;
  text-align: left;
  white-space: normal;
}

.workbench :global([role="tab"][aria-selected="true"]) {
  background: var(--sheet);
  border-color: var(--ink);
  box-shadow: 0 0 0 1px var(--ink);
}

.workbench :global([role="tabpanel"]) { margin-top: 0.6rem; padding: 0 }

.weighted > .board { --gutter: 6rem }
.commentary { align-content: start; display: grid; gap: 0.9rem }

/* In one column, each part of the commentary can take its own place around the board. */
@media (max-width: 56rem) {
  .spread { row-gap: 0.75rem }
  .commentary { display: contents }
  .workbench :global([role="tab"]) { font-size: 0.92rem; padding: 0.4rem 0.6rem }
}
