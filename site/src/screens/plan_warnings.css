ul { margin: 0; padding: 0; list-style: none; }

.missed, .long-stay, .over-land {
  display: grid;
  justify-items: start;
  gap: 0.5rem;
  padding: 0.9rem 1rem;
  border: 1px solid var(--destructive);
  border-radius: var(--radius);
  background: var(--destructive-soft);
}

.missed h2, .long-stay h2, .over-land h2 { display: flex; align-items: center; gap: 0.5rem; color: var(--destructive); font-size: 1.1rem; }
.long-stay, .over-land { border-color: var(--due); background: color-mix(in srgb, var(--due) 8%, transparent); }
.long-stay h2, .over-land h2 { color: var(--due); }
.long-stay p, .over-land p { margin: 0; }
