#plan { display: block; width: 100%; background: var(--card); user-select: none; touch-action: none; outline: none; }
.dragging { cursor: grabbing; }
.frame { overflow: hidden; border: 1px solid var(--border); border-radius: 14px; }

/* The strips stop about an inch short of a rail's center line, so a wide pen takes them under it. */
.carpet { fill: none; stroke: var(--carpet); stroke-width: 2.8; stroke-linecap: round; }

/* On a phone, the plan stays in sight of the controls, and has room under it for the zoom buttons. */
@media (max-width: 36rem) {
  .frame { position: sticky; top: 0; z-index: 2; background: var(--card); box-shadow: 0 4px 10px #0002; }
  #plan { margin-bottom: 2rem; }
}
