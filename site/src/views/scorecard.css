#scorecard {
  display: grid;
  align-content: start;
  gap: 0.7rem;
  min-height: 15rem;
  padding: 1rem 1.1rem;
  border-radius: 14px;
  background: linear-gradient(160deg, #1a5538, var(--deep-green));
  color: #e4f1e6;
}

/* Most firings end before this begins. */
.stale > * { opacity: 0.6; transition: opacity 0.2s 0.5s; }

.headline { display: flex; justify-content: space-between; align-items: baseline; }
.headline p { display: grid; text-align: end; }
h2, strong { font: 700 2rem/1.05 var(--font-heading); color: white; }
strong { color: var(--gold); font-variant-numeric: lining-nums tabular-nums; }
p { margin: 0; }
small, dt { color: #b3d1bb; }

.scale { display: grid; grid-template-columns: repeat(5, 1fr); gap: 3px; font-size: 0.7rem; }
.scale span { color: #b3d1bb; text-align: center; }
.scale span::before {
  content: "";
  display: block;
  height: 6px;
  margin-bottom: 3px;
  border-radius: 3px;
  background: #ffffff26;
}
.scale .reached::before { background: var(--gold); }
.scale .current { color: white; font-weight: 700; }

dl {
  display: grid;
  grid-template-columns: auto 1fr;
  gap: 0.2rem 0.5rem;
  margin: 0;
  padding-top: 0.7rem;
  border-top: 1px solid #ffffff26;
}
dd { margin: 0; text-align: end; font-weight: 600; font-variant-numeric: tabular-nums; }
