.notice {
  --tone: #d97706;
  display: flex;
  align-items: center;
  gap: 0.5rem;
  padding: 0.6rem 1rem;
  border: 1px solid var(--tone);
  border-radius: 14px;
  background: color-mix(in srgb, var(--tone) 10%, var(--card));
}
.unbuildable { --tone: var(--red); }
p { flex: 1; margin: 0; }

@media print {
  button { display: none; }
}
