#putt-map { display: flex; flex: 1; flex-direction: column; max-height: 18rem; padding-block: 0.5rem; }

header { display: flex; flex-wrap: wrap; align-items: center; gap: 0.4rem 1rem; margin-bottom: 0.4rem; }

.widest { --color: var(--gold); }
.drops { --color: #3fc487; }
.rolls-over { --color: #96584a; }

.legend { display: flex; flex: 1; gap: 0.9rem; margin: 0; padding: 0; font-size: 0.8rem; }
.legend li { display: flex; align-items: center; gap: 0.35rem; margin: 0; white-space: nowrap; }
.legend li::before { content: ""; width: 0.9rem; height: 0.55rem; border-radius: 2px; background: var(--color); }

.chart {
  display: grid;
  flex: 1;
  grid-template: minmax(125px, 1fr) auto / auto minmax(0, 1fr);
  gap: 0.15rem 0.4rem;
  padding-inline-end: 0.4rem;
  color: var(--muted-foreground);
  font-size: 0.7rem;
}
.stale { opacity: 0.6; transition: opacity 0.2s 0.5s; }

svg { width: 100%; height: 100%; contain: size; border-radius: 6px; background: #0d2a1d; cursor: crosshair; }
path { fill: none; stroke: var(--color); }
.cursor { stroke: #ffffffa0; stroke-dasharray: 2 3; vector-effect: non-scaling-stroke; }
.tick { stroke: #ffffff1f; vector-effect: non-scaling-stroke; }

.strengths { display: flex; flex-direction: column; justify-content: space-between; line-height: 1; text-align: end; }
.aims { grid-column: 2; display: flex; justify-content: space-between; }
.aims span { display: flex; justify-content: center; width: 0; white-space: nowrap; }
