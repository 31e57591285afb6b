.verdict { max-width: 46rem; color: var(--foreground); font-size: 1.05rem; }
.columns { --column-width: 24rem; --gap: 1.5rem; align-items: stretch; }
.card { --gap: 0.75rem; align-content: start; justify-content: start; }
.filling, .key { color: var(--muted-foreground); }

.logged { --bar: color-mix(in srgb, var(--idle) 40%, transparent); }
.fair { --bar: var(--rich); }

.key { display: flex; flex-wrap: wrap; gap: 0.25rem 1.25rem; }
.key span::before { content: "■ "; color: var(--bar); }

.comparison { display: grid; margin: 0; padding: 0; list-style: none; }

.comparison li {
  display: grid;
  grid-template-columns: minmax(0, 1fr) 3.5fr;
  align-items: center;
  gap: 0.75rem;
  margin: 0;
  padding-block: 0.75rem;
  border-top: 1px solid var(--border);
  overflow-wrap: anywhere;
}

.tag { white-space: nowrap; }
.bars { display: grid; gap: 0.15rem; }
.bars div { display: flex; align-items: center; gap: 0.5rem; white-space: nowrap; }
.bars i { flex: none; height: 1rem; border-radius: 0 3px 3px 0; background: var(--bar); }
.bars .logged { color: var(--muted-foreground); font-size: 0.85rem; }
.bars .fair { font-weight: 700; }

.trend { display: block; width: 11rem; height: 2.25rem; }
.trend line { stroke: var(--border); }
.trend polyline { fill: none; stroke: var(--rich); stroke-width: 2; stroke-linejoin: round; }
