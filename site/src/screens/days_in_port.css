summary small { align-self: end; color: var(--muted-foreground); font-weight: 400; }

fieldset {
  display: grid;
  grid-template-columns: repeat(7, minmax(0, 1fr));
  gap: 0.25rem;
  margin: 0.6rem 0 0;
  padding: 0;
  border: 0;
}

legend { margin-bottom: 0.3rem; padding: 0; color: var(--muted-foreground); font-size: 0.85rem; font-weight: 400; }
button { flex-direction: column; gap: 0; min-width: 0; height: auto; min-height: 2.75rem; padding: 0.2rem 0; line-height: 1.2; }
button small { color: inherit; font-size: 0.75rem; font-weight: 400; }
button[aria-pressed="true"] { border-color: var(--ink); background: var(--ink); color: var(--card); }
p { margin: 0.6rem 0 0; }
