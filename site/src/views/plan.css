#plan { display: block; width: 100%; background: var(--card); user-select: none; touch-action: none; outline: none; }
.dragging { cursor: grabbing; }
.frame { overflow: hidden; border: 1px solid var(--border); border-radius: 14px; }

/* The strips stop about an inch short of a rail's center line, so a wide pen takes them under it. */
.carpet { fill: none; stroke: var(--carpet); stroke-width: 2.8; stroke-linecap: round; }

/* On a phone, the plan has room under it for the zoom buttons. */
@media (max-width: 36rem), (max-width: 56rem) and (max-height: 36rem) {
  .frame { background: var(--card); }
  #plan { margin-bottom: 2rem; }
}

/* On an upright one, it stays in sight of the controls. */
@media (max-width: 36rem) and (orientation: portrait) {
  .frame { position: sticky; top: 0; z-index: 2; box-shadow: 0 4px 10px #0002; }
}

/* A finger on the plan can't scroll, so on a sideways one the plan leaves room at each side for a
   thumb. At this width, its drawing takes 70% of the screen's height at most. */
@media (max-width: 56rem) and (max-height: 36rem) and (orientation: landscape) {
  .frame { align-self: center; width: min(100% - 6rem, 132svh); }
}
