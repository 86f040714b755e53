/* Each printout sets its own two columns, for a screen that has room for them. */
.printout {
  --background: var(--card);
  display: grid;
  grid-template-columns: var(--printout-columns);
  align-items: start;
  column-gap: 2rem;
  padding: 1.25rem;
  outline: none;
}

header { grid-column: 1 / -1; display: flex; flex-wrap: wrap; justify-content: space-between; align-items: center; gap: 0.5rem; }
.printout h2 { font-size: 1.5rem; overflow-wrap: anywhere; }
.printout :global(:is(th, td)) { height: 1.9rem; padding-block: 0.15rem; }

@media (max-width: 56rem) {
  .printout { grid-template-columns: minmax(0, 1fr); padding: 0.75rem; }
}

@media print {
  .printout { display: block; padding: 0; border: 0; }
}
