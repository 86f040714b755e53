@import "stet/look";
@palette { color: #1d7a4a; gray: warm }

:root {
  --radius: 10px;
  --font-heading: "Iowan Old Style", "Palatino Linotype", Palatino, Georgia, serif;
  --desk: light-dark(#f4f0e4, #121513);
  --ground: light-dark(#f3ecd7, #252a25);
  --grid: light-dark(#d9cfb0, #3a423a);
  --carpet: #1f7d4d;
  --deep-green: #103826;
  --gold: #ffd23f;
  --red: #dc2626;
}

html, body { background: var(--desk); }

/* On a narrow screen, the notice of a failed save would cover a toast. If the :has() rule
   named the toasts, Chromium would restyle every board of the order at each change. */
:root:has(#notices button) { --toasts-bottom: 5.5rem; }
.toasts { --toasts-inset: auto 1rem var(--toasts-bottom, 1rem) auto; }

.panel {
  padding: 0.75rem 1rem;
  border: 1px solid var(--border);
  border-radius: 14px;
  background: var(--card);
}
.panel h2 { margin: 0; font-size: 1.15rem; }

.fields { display: grid; gap: 0.55rem; }

.on-green { flex: none; color: white; }
.on-green:is(:hover, [aria-expanded="true"]) { background: #ffffff24; }

@media screen {
  .paper-only { display: none !important; }
}

@media print {
  html, body { background: white; }
  .screen-only { display: none !important; }
}
