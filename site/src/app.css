.hole { margin: 0; padding: 0; }
main { max-width: 88rem; margin: 0 auto; padding: 0.75rem 1rem; }

.bench { display: grid; grid-template-columns: minmax(0, 1fr) 21rem; gap: 0.75rem; margin-bottom: 0.75rem; }
.stage, aside { display: flex; flex-direction: column; gap: 0.75rem; }

@media (max-width: 56rem) {
  main { padding: 0.5rem; }
  .bench { display: flex; flex-direction: column; gap: 0.5rem; }
  .stage, aside { display: contents; }
}

@media print {
  main { padding: 0; }
  .bench { display: none; }
}
