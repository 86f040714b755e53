.figure { display: grid; grid-template-columns: 1fr 6rem; align-items: center; gap: 0.75rem; }
.figure > span { grid-column: auto; }
small { display: block; color: var(--muted-foreground); font-weight: 400; line-height: 1.25; }
input { width: 100%; min-width: 0; }
