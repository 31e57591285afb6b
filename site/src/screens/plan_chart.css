.track {
  fill: none;
  stroke: var(--haul);
  stroke-width: 2.5;
  stroke-dasharray: 10 6;
  stroke-linejoin: round;
  opacity: 0.8;
}

ul { margin: 0; padding: 0; list-style: none; }

.legend {
  display: flex;
  flex-wrap: wrap;
  gap: 0.25rem 1rem;
  color: var(--muted-foreground);
  font-size: 0.85rem;
}

.legend li { margin: 0; }
.legend li:not(.note)::before { content: "● "; color: var(--tone); }
.legend li:nth-last-child(2) { margin-inline-end: auto; }
