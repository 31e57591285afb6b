ul, ol { margin: 0; padding: 0; list-style: none; }
ol { display: grid; gap: 0.5rem; }
ul { display: flex; flex-wrap: wrap; gap: 0.1rem 1.25rem; }
li, p { margin: 0; }
h3 { display: flex; flex-wrap: wrap; align-items: center; gap: 0.35rem; margin: 0; font: 600 1rem/1.4 var(--font-heading); }
small { color: var(--muted-foreground); }

.day {
  display: grid;
  grid-template-columns: clamp(6.25rem, 20%, 9rem) minmax(0, 1fr);
  align-items: baseline;
  gap: 0.35rem 0.5rem;
  padding: 0.6rem 0.7rem;
  border: 1px solid var(--border);
  border-radius: var(--radius);
  background: var(--card);
  font-size: 0.9rem;
  overflow-wrap: anywhere;
}

.day > div { display: grid; gap: 0.35rem; }
.unmet { color: var(--due); }
.length { font-weight: 600; }
.stays-in { border-style: dashed; background: none; }

.stands-out {
  border: 1px solid var(--destructive);
  background: var(--destructive-soft);
  box-shadow: inset 4px 0 var(--destructive);
}

.stands-out h3, .trouble strong { color: var(--destructive); }
