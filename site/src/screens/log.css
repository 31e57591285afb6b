form { max-width: none; }
.date { display: flex; align-items: center; gap: 0.75rem; }
.date input { width: auto; }
.lines { container-type: inline-size; }

.save-bar {
  position: sticky;
  bottom: 0;
  display: flex;
  flex-wrap: wrap;
  align-items: center;
  justify-content: end;
  gap: 0.5rem;
  padding-block: 0.75rem;
  border-top: 1px solid var(--ink);
  background: var(--paper);
}

.save-bar p { flex-basis: 100%; }
.save-bar output { margin-inline-end: auto; font: 600 1.1rem var(--font-heading); }

/* A phone has its own bar along the bottom, and little room above the keyboard. */
@media (width < 60rem) {
  .save-bar { position: static; }
  .save-bar output { flex-basis: 100%; }
}
