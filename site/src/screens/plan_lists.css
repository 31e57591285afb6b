ul, ol { margin: 0; padding: 0; list-style: none; }

.strings h2 { margin-block: 0.4rem; }

.string {
  display: grid;
  grid-template-columns: auto 1fr auto;
  align-items: center;
  gap: 0.75rem;
  margin: 0;
  padding: 0.5rem 0.25rem;
  border-top: 1px solid var(--border);
  overflow-wrap: anywhere;
}

.string:hover { background: var(--card); }
.string small { display: block; text-wrap: balance; color: var(--muted-foreground); }
.title { display: flex; flex-wrap: wrap; align-items: baseline; gap: 0.15rem 0.5rem; }
.figures { display: grid; justify-items: end; }
.arrives { color: var(--muted-foreground); font-size: 0.8rem; white-space: nowrap; }
.crabs { font: 600 1.15rem var(--font-heading); }
.to-leave .crabs { color: var(--muted-foreground); font-weight: 400; }

.order {
  display: grid;
  place-items: center;
  width: 1.7rem;
  height: 1.7rem;
  border-radius: 50%;
  background: var(--tone);
  color: var(--card);
  font-weight: 700;
}

.order:empty { scale: 0.4; }
