.notice, .fault {
  --tone: #d97706;
  padding: 0.6rem 1rem;
  border: 1px solid var(--tone);
  border-radius: 14px;
  background: color-mix(in srgb, var(--tone) 10%, var(--card));
}
.unbuildable, .fault { --tone: var(--red); }
p { margin: 0; }

.notice { display: flex; align-items: center; gap: 0.5rem; }
.notice p { flex: 1; }

.fault { overflow-wrap: anywhere; break-inside: avoid; }

@media print {
  .fault { margin-top: 0.4rem; border-color: black; background: none; }
}
