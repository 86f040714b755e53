header {
  display: flex;
  align-items: center;
  gap: 1rem;
  padding: 0.45rem max(1rem, 50% - 43rem);
  background: var(--deep-green);
  color: white;
}

h1 { display: flex; align-items: center; gap: 0.5rem; margin: 0; font-size: 1.35rem; }
h1 :global(svg) { color: var(--gold); }
p { margin: 0; color: #b3d1bb; }

.tools { display: flex; gap: 0.15rem; margin-inline-start: auto; }
.tools > button { color: white; }
.tools > button:hover { background: #ffffff22; }

@media (max-width: 56rem) {
  header { gap: 0.25rem; padding-inline: 0.5rem; }
  h1 { font-size: 1.05rem; }
  p { display: none; }
}
