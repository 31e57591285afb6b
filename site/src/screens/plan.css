.track {
  fill: none;
  stroke: var(--haul);
  stroke-width: 2.5;
  stroke-dasharray: 10 6;
  stroke-linejoin: round;
  opacity: 0.8;
}

ul, ol { margin: 0; padding: 0; list-style: none; }

.legend {
  display: flex;
  flex-wrap: wrap;
  gap: 0.25rem 1rem;
  color: var(--muted-foreground);
  font-size: 0.85rem;
}

.legend li { margin: 0; }
.legend li:not(.note)::before { content: "● "; color: var(--tone); }
.legend li:nth-last-child(2) { margin-inline-end: auto; }

.missed, .long-stay, .over-land {
  display: grid;
  justify-items: start;
  gap: 0.5rem;
  padding: 0.9rem 1rem;
  border: 1px solid var(--destructive);
  border-radius: var(--radius);
  background: var(--destructive-soft);
}

.missed h2, .long-stay h2, .over-land h2 { display: flex; align-items: center; gap: 0.5rem; color: var(--destructive); font-size: 1.1rem; }
.long-stay, .over-land { border-color: var(--due); background: color-mix(in srgb, var(--due) 8%, transparent); }
.long-stay h2, .over-land h2 { color: var(--due); }
.long-stay p, .over-land p { margin: 0; }

.tag { display: inline-block; text-wrap: balance; }

.chosen { display: inline-flex; flex-wrap: wrap; align-items: baseline; gap: 0.15rem 0.5rem; }
.choice { border: 1px solid var(--idle); background: var(--card); white-space: nowrap; }
.choice:hover { border-color: var(--haul); color: var(--haul); }

.strings h2 { margin-block: 0.4rem; }

.string {
  display: grid;
  grid-template-columns: auto 1fr auto;
  align-items: center;
  gap: 0.75rem;
  margin: 0;
  padding: 0.5rem 0.25rem;
  border-top: 1px solid var(--border);
  overflow-wrap: anywhere;
}

.string:hover { background: var(--card); }
.string small { display: block; text-wrap: balance; color: var(--muted-foreground); }
.title { display: flex; flex-wrap: wrap; align-items: baseline; gap: 0.15rem 0.5rem; }
.figures { display: grid; justify-items: end; }
.arrives { color: var(--muted-foreground); font-size: 0.8rem; white-space: nowrap; }
.crabs { font: 600 1.15rem var(--font-heading); }
.to-leave .crabs { color: var(--muted-foreground); font-weight: 400; }

.order {
  display: grid;
  place-items: center;
  width: 1.7rem;
  height: 1.7rem;
  border-radius: 50%;
  background: var(--tone);
  color: var(--card);
  font-weight: 700;
}

.order:empty { scale: 0.4; }
