main {
  display: grid;
  grid-template-columns: minmax(0, 1fr) 21rem;
  align-items: start;
  gap: 1rem;
  max-width: 88rem;
  margin: 0 auto;
  padding: 1rem;
}

.hole { margin: 0; padding: 0; }
.stage, aside { display: grid; grid-template-columns: minmax(0, 1fr); gap: 0.75rem; }

@media (max-width: 56rem) {
  main { grid-template-columns: minmax(0, 1fr); gap: 0.75rem; padding: 0.5rem; }
}
