.order { --printout-columns: 21rem minmax(0, 1fr); row-gap: 1rem; margin-top: 0.75rem; }
#order :global(h3) { margin: 0 0 0.3rem; font-size: 1.15rem; break-after: avoid; }

.faults { grid-column: 1 / -1; display: grid; gap: 0.4rem; }
.faults:not(:has(:global(p))) { display: contents; }

.ticked { margin-block: 0.5rem; overflow-wrap: anywhere; }

.purchases { max-width: 36rem; }
.purchases :global(:is(th, td)) { white-space: normal; }
.total { display: flex; justify-content: space-between; gap: 1rem; margin: 0.5rem 0 0; font-weight: 700; }

@media print {
  .order { --foreground: black; --muted-foreground: black; margin: 0; color: black; }
}
