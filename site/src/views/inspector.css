#inspector {
  display: flex;
  flex-wrap: wrap;
  align-items: center;
  gap: 0.4rem 0.9rem;
  padding: 0.4rem 0.5rem 0.4rem 1rem;
  outline: none;
}

p { margin: 0; }
#inspector :global(.figure) { display: flex; gap: 0.5rem; white-space: nowrap; }
#inspector :global(.input) { width: 7rem; }
.facts { display: grid; min-width: 6.5rem; font-size: 0.8rem; line-height: 1.25; }
.way-in { display: none; }
:global(.stage:has(.knob:focus-visible)) .way-in { display: block; }
.add { margin-inline-start: auto; }

.bend, .stake { display: inline-block; width: 0.8rem; height: 0.8rem; vertical-align: -0.1rem; }
.bend { border: 2px solid #0369a1; border-radius: 50%; background: white; }
.stake { border: 1px solid white; border-radius: 3px; background: #4a2f14; }
