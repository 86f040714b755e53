nav { display: flex; align-items: center; gap: 0.15rem; min-width: 0; }

/* The padding allows for a scroll's being rounded to whole pixels. */
nav :global([role="tablist"]) { gap: 0.15rem; margin: 0; padding-inline: 2px; overflow-x: auto; border: 0; box-shadow: none; scrollbar-width: thin; }
nav :global([role="tab"]) {
  flex: none;
  max-width: 100%;
  min-height: 2rem;
  padding: 0 0.8rem;
  border: 0;
  border-radius: 1rem;
  box-shadow: none;
  color: #cfe5d4;
}
nav :global([role="tab"][aria-selected="true"]) { background: #ffffff24; color: white; }
b { color: var(--gold); }
.name { overflow: hidden; text-overflow: ellipsis; }

@media (max-width: 56rem) {
  nav { order: 1; width: 100%; }
}
