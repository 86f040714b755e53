.grip { fill: none; stroke: transparent; stroke-width: 5; stroke-linecap: round; cursor: move; }
.grip:hover { stroke: #38bdf855; }
.grip.selected { stroke: #7dd3fcc0; }

.knob { cursor: grab; outline: none; }
.halo { fill: transparent; stroke-width: 0.5; }
.knob:hover .halo { fill: #38bdf840; }
.selected .halo, :focus-visible > .halo { fill: #38bdf840; stroke: #38bdf8; }
.stake { fill: #4a2f14; stroke: white; stroke-width: 0.5; }
.bend { fill: white; stroke: #0369a1; stroke-width: 0.8; }

@media (pointer: coarse) {
  .halo { r: 9px; }
}
