path { fill: none; stroke-linecap: round; stroke-linejoin: round; pointer-events: none; }

.stale { opacity: 0; transition: opacity 0.1s 0.15s; }
.other { stroke: #ffffff30; stroke-width: 0.25; }
.widest { stroke: var(--gold); stroke-opacity: 0.7; stroke-width: 0.4; }

circle { fill: none; pointer-events: none; }
.chosen { stroke: white; stroke-width: 0.5; stroke-dasharray: 1.6 1.2; }
.resting { stroke: white; stroke-width: 0.4; }
.balls { stroke: white; }
.ripple { stroke: var(--gold); stroke-width: 0.4; animation: ripple 0.8s ease-out forwards; }

@keyframes ripple {
  to { scale: 6; opacity: 0; }
}
