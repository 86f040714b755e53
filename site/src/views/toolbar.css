header {
  display: flex;
  align-items: center;
  gap: 1.5rem;
  padding: 0.3rem max(1rem, 50% - 43rem);
  background: var(--deep-green);
}

hgroup { display: grid; flex: none; grid-template-columns: auto auto; align-items: center; gap: 0 0.6rem; }
hgroup :global(svg) { grid-row: span 2; width: 1.7rem; height: 1.7rem; color: var(--gold); }
h1 { margin: 0; color: white; font-size: 1.3rem; line-height: 1.1; }
p { margin: 0; color: #b3d1bb; font-size: 0.72rem; line-height: 1.3; }

.to-order { flex: none; margin-inline-start: auto; background: var(--gold); color: var(--deep-green); }
.tools { display: flex; gap: 0.15rem; }

@media (max-width: 56rem) {
  header { flex-wrap: wrap; gap: 0.1rem; padding-inline: 0.5rem; }
  hgroup { display: flex; gap: 0.35rem; }
  h1 { font-size: 1rem; }
  p { display: none; }
  .to-order { order: 2; width: 100%; margin-block: 0.15rem; }
  .tools { margin-inline-start: auto; }
}

@media print {
  header { display: none; }
}
