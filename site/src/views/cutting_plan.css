.cutting { margin-top: 1.25rem; }
p { margin: 0; color: var(--muted-foreground); break-after: avoid; }
h4 { margin: 1rem 0 0.3rem; font: 700 1rem var(--font-sans); break-after: avoid; }
.trimming { color: var(--foreground); font-weight: 600; }
ol { margin: 0; padding: 0; list-style: none; }

/* There may be thousands of boards, and they'd otherwise slow each frame of a drag. */
@media screen {
  ol { contain: content; }
}

.cut-board { margin: 0; padding: 0.4rem 0; break-inside: avoid; }
.caption span { margin-inline-start: 0.5rem; color: var(--muted-foreground); }

/* The pieces are told from the offcut by their borders, since a printer leaves out backgrounds. */
.plank {
  display: flex;
  height: 1.4rem;
  margin-block: 0.15rem;
}
.between-trims { display: flex; flex: none; }
.plank span {
  flex: none;
  box-sizing: border-box;
  border: 1px solid #4a2f14;
  background: #e6b877;
  color: black;
  font-size: 0.72rem;
  line-height: calc(1.4rem - 2px);
  text-align: center;
  white-space: nowrap;
}
.plank .offcut { flex: none; box-sizing: border-box; border: 1px dashed var(--muted-foreground); border-inline-start: 0; }
.plank span::after { content: attr(data-label); }

/* A trim is all border, so that it prints solid. It may be only a pixel wide, so it stands out above
   and below the board, or it would pass for a piece's edge. */
.trim { flex: none; align-self: center; border-top: 1.9rem solid var(--foreground); }

@media print {
  .plank span { border: 1.5px solid black; background: none; }
}
