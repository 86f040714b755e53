.order-form { display: grid; gap: 1rem; }
fieldset { min-width: 0; margin: 0; padding: 0; border: 0; }
legend { margin-bottom: 0.3rem; padding: 0; font-weight: 700; }

.ticks { display: grid; grid-template-columns: repeat(auto-fill, minmax(9rem, 1fr)); gap: 0 0.5rem; }
.ticks label { display: flex; align-items: center; gap: 0.5rem; min-height: 2rem; margin: 0; overflow-wrap: anywhere; }
.ticks input { flex: none; margin: 0; }

/* These fields have more digits than the materials do. */
.order-form :global(.figure) { grid-template-columns: 1fr 7.5rem; }
