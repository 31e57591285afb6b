.notice, .keeping { display: flex; align-items: center; gap: 0.25rem 0.75rem; }
.notice p, .keeping p { max-width: none; margin: 0; margin-inline-end: auto; }
.notice button { flex: none; }

.notice {
  padding: 0.4rem 0.4rem 0.4rem 0.9rem;
  border-radius: var(--radius);
  background: color-mix(in srgb, var(--land) 55%, transparent);
}

.keeping {
  flex-wrap: wrap;
  margin-top: 1.5rem;
  padding-top: 0.75rem;
  border-top: 1px solid var(--border);
  color: var(--muted-foreground);
  font-size: 0.85rem;
}

@media print { .notice, .keeping { display: none; } }
