.tag { display: inline-block; text-wrap: balance; }

.chosen { display: inline-flex; flex-wrap: wrap; align-items: baseline; gap: 0.15rem 0.5rem; }
.choice { border: 1px solid var(--idle); background: var(--card); white-space: nowrap; }
.choice:hover { border-color: var(--haul); color: var(--haul); }
