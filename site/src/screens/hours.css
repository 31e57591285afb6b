.hours { --gap: 0.6rem; }
.hours label { font-weight: 600; }
.hours output { font: 600 1.3rem var(--font-heading); }
.hours input { width: 100%; }

.totals { display: flex; justify-content: space-between; gap: 0.75rem; margin: 0; }
.totals dt { color: var(--muted-foreground); font-size: 0.85rem; font-weight: 400; }
.totals dd { margin: 0; font: 600 1.45rem var(--font-heading); white-space: nowrap; }
