.pad { cursor: crosshair; touch-action: none; outline-offset: -3px; }
.cursor { display: none; stroke: var(--move); stroke-width: 3; }
.pad:focus-visible .cursor { display: block; }
