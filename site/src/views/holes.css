nav { display: flex; align-items: center; gap: 0.15rem; min-width: 0; }

nav :global([role="tablist"]) { gap: 0.15rem; margin: 0; overflow-x: auto; border: 0; box-shadow: none; scrollbar-width: thin; }
nav :global([role="tab"]) {
  flex: none;
  min-height: 2rem;
  padding: 0 0.8rem;
  border: 0;
  border-radius: 1rem;
  box-shadow: none;
  color: #cfe5d4;
}
nav :global([role="tab"][aria-selected="true"]) { background: #ffffff24; color: white; }
b { color: var(--gold); }

@media (max-width: 56rem) {
  nav { order: 1; width: 100%; }
}
