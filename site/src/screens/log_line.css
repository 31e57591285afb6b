.line {
  display: grid;
  grid-template-columns: minmax(0, 1fr) repeat(3, 4.2rem) 9.5rem;
  align-items: center;
  gap: 0.25rem 0.5rem;
  padding: 0.45rem 0.6rem;
  border-top: 1px solid var(--border);
}

.line.hauled { background: var(--card); box-shadow: inset 3px 0 var(--rich); }
.name { display: grid; overflow-wrap: anywhere; }
.name small, .remark:not(.danger) { color: var(--muted-foreground); }
.remark { grid-column: 1 / -1; font-size: 0.85rem; }
label { position: relative; gap: 0.1rem; }
label span { color: var(--muted-foreground); font-size: 0.8rem; font-weight: 400; white-space: nowrap; }
input, select { width: 100%; min-width: 0; }

/* Where the fields line up in columns, the first line's labels head them all. */
@container (width >= 31rem) {
  .line:first-child { margin-top: 1.4rem; }
  label span { position: absolute; bottom: calc(100% + 0.9rem); }
  .line:not(:first-child) label span { display: none; }
}

@container (width < 31rem) {
  .line { grid-template-columns: repeat(3, minmax(0, 1fr)) minmax(0, 2.2fr); padding-block: 0.7rem; }
  .name { grid-column: 1 / -1; display: flex; align-items: baseline; gap: 0.6rem; }
}
