.segmented { justify-self: start; }
.pen { stroke-width: 3; stroke-linejoin: round; fill-opacity: 0.3; }
.pen-ground { fill: var(--rich); stroke: var(--rich); }
.pen-land { fill: var(--land); stroke: var(--coast); fill-opacity: 0.7; }
.list { overflow-wrap: anywhere; }

@media (width < 32rem) {
  .segmented { justify-self: stretch; }
  .segmented button { flex: 1; flex-direction: column; gap: 0.1rem; height: auto; padding: 0.4rem 0; }
}
