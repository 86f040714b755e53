.sheet { --printout-columns: minmax(0, 1fr) 20rem; row-gap: 1.25rem; }
.cuts, .pieces, .offsets { grid-column: 1 / -1; }
.verdict { display: grid; gap: 0.4rem; margin-block: 0.4rem; }

h3 { margin: 0; font-size: 1.15rem; break-after: avoid; }
h3 + p { margin: 0.15rem 0 0.5rem; color: var(--muted-foreground); break-after: avoid; }

.drawing { --pole: var(--foreground); width: 100%; }
.string { stroke: #0284c7; stroke-width: 0.35; stroke-dasharray: 2 1.2; }
.splice { stroke: var(--foreground); stroke-width: 0.9; }
.marker circle { fill: white; stroke: #4a2f14; stroke-width: 0.5; }
.marker text { fill: black; font-size: 3.8px; font-weight: 700; text-anchor: middle; dominant-baseline: central; }

.pieces h4, .pieces p { break-after: avoid; }
.pieces p { margin: 0 0 0.5rem; color: var(--muted-foreground); }
.pieces :global(td) { white-space: normal; }
.distance { white-space: nowrap; }

.curve { margin-top: 0.75rem; break-inside: avoid; }
h4 { margin: 0 0 0.3rem; font: 700 0.9rem var(--font-sans); }
h4 span { margin-inline-start: 0.3rem; font-weight: 400; }
dl { display: grid; grid-template-columns: repeat(auto-fill, minmax(3.4rem, 1fr)); gap: 3px; margin: 0; }
dl div { display: block; padding: 0.2rem; border: 1px solid var(--border); border-radius: 6px; text-align: center; }
dt { color: var(--muted-foreground); font-size: 0.75rem; }
dd { margin: 0; font-weight: 700; }

@media print {
  .sheet { --ground: white; --grid: #ccc; }
  .places { max-width: 22rem; }
  .places, .cuts, .pieces, .offsets { margin-top: 1rem; }
}
