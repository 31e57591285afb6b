.pad { position: relative; cursor: crosshair; touch-action: none; outline-offset: -3px; }
.cursor { display: none; stroke: var(--move); stroke-width: 3; }

.key-help {
  display: none;
  position: absolute;
  inset: 3px 3px auto;
  max-width: none;
  margin: 0;
  padding: 0.2rem 0.5rem;
  background: color-mix(in srgb, var(--paper) 80%, transparent);
  font-size: 0.8rem;
  pointer-events: none;
}

.pad:focus-visible :is(.cursor, .key-help) { display: block; }
