path { fill: none; stroke-linecap: round; }
text { text-anchor: middle; dominant-baseline: central; }

.ground rect { fill: var(--ground); }
.ground path { stroke: var(--grid); stroke-width: 0.2; }
.ground text { fill: var(--muted-foreground); font-size: 3.3px; }

.rail, .rail-edges, .tee, .cup { pointer-events: none; }

.rail-edges { stroke: #4a2f14; stroke-width: 2.3; }
.board { stroke: #e6b877; }
.rail text {
  fill: var(--foreground);
  stroke: var(--ground);
  stroke-width: 1.3;
  stroke-linejoin: round;
  paint-order: stroke;
  font-size: 4.2px;
  font-weight: 700;
}
.unbuildable .board { stroke: white; }
.unbuildable .hazard { stroke: var(--red); stroke-dasharray: 1.8 1; stroke-linecap: butt; }
.unbuildable text { fill: var(--red); stroke: white; }

.tee rect { fill: #123524; stroke: #ffffffb0; stroke-width: 0.35; }
.tee circle { fill: white; }

.cup circle { fill: #08140d; stroke: white; stroke-width: 0.45; }
.cup .flag { fill: #ff5a47; }
.cup .pole { stroke: var(--pole, white); stroke-width: 0.5; }
