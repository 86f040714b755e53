#order {
  --background: var(--card);
  display: grid;
  grid-template-columns: 21rem minmax(0, 1fr);
  align-items: start;
  gap: 1rem 2rem;
  margin-top: 0.75rem;
  padding: 1.25rem;
  outline: none;
}

header, .faults { grid-column: 1 / -1; }
header { display: flex; flex-wrap: wrap; justify-content: space-between; align-items: center; gap: 0.5rem; }
#order h2 { font-size: 1.5rem; }
#order :global(h3) { margin: 0 0 0.3rem; font-size: 1.15rem; break-after: avoid; }

.faults { display: grid; gap: 0.4rem; }
.faults:not(:has(:global(p))) { display: contents; }

.purchases { max-width: 36rem; }
.purchases :global(:is(th, td)) { height: 1.9rem; padding-block: 0.15rem; white-space: normal; }
.total { display: flex; justify-content: space-between; gap: 1rem; margin: 0.5rem 0 0; font-weight: 700; }

.paper-only { display: none; }

@media (max-width: 56rem) {
  #order { grid-template-columns: minmax(0, 1fr); padding: 0.75rem; }
}

@media print {
  #order { --foreground: black; --muted-foreground: black; display: block; margin: 0; padding: 0; border: 0; color: black; }
  .paper-only { display: block; margin-block: 0.5rem; overflow-wrap: anywhere; }
}
