path { fill: none; stroke-linecap: round; stroke-linejoin: round; pointer-events: none; }

.stale { opacity: 0.6; transition: opacity 0.2s 0.5s; }
.other { stroke: #ffffff30; stroke-width: 0.25; }
.widest { stroke: var(--gold); stroke-opacity: 0.55; stroke-width: 0.4; }
