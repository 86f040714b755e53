#plan { display: block; width: 100%; user-select: none; }

/* The strips are where a ball's center can go, so a wide pen takes them to the rails. */
.carpet { fill: none; stroke: var(--carpet); stroke-width: 4.4; stroke-linecap: round; }
