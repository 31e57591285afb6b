svg {
  /* The sheet shrinks with the screen, so its symbols and words grow to stay readable. */
  --enlarge: 1;
  display: block;
  width: 100%;
  height: auto;
  user-select: none;
}

@container (width < 620px) { svg { --enlarge: 1.3; } }
@container (width < 440px) { svg { --enlarge: 1.6; } }

.symbol { scale: var(--enlarge); }

text {
  fill: var(--ink);
  text-anchor: middle;
  stroke-linejoin: round;
  paint-order: stroke;
}

.sea { fill: var(--sea); }
.graticule { stroke: var(--ink); stroke-opacity: 0.07; }
.shallows { fill: none; stroke: var(--shallows); stroke-width: 30; stroke-linejoin: round; }
.shallows.outer { stroke-width: 76; stroke-opacity: 0.4; }
.land { fill: var(--land); stroke: var(--coast); stroke-width: 2; stroke-linejoin: round; }

.ground {
  fill: var(--rich);
  stroke: var(--rich);
  stroke-width: 2;
  stroke-dasharray: 2 6;
  stroke-linecap: round;
}

.shade-0 { fill-opacity: 0; }
.shade-1 { fill-opacity: 0.07; }
.shade-2 { fill-opacity: 0.15; }
.shade-3 { fill-opacity: 0.25; }
.shade-4 { fill-opacity: 0.37; }
.shade-5 { fill-opacity: 0.52; }

.ground-label {
  font: italic calc(21px * var(--enlarge)) var(--font-heading);
  letter-spacing: 0.03em;
}

.harbor circle { fill: var(--card); stroke: var(--ink); stroke-width: 2; }
.harbor path { fill: none; stroke: var(--ink); stroke-width: 2; stroke-linecap: round; }

.compass { fill: none; stroke: var(--ink); opacity: 0.5; }
.compass .solid { fill: var(--ink); }
.compass text { font: 20px var(--font-heading); stroke: none; }

.scale-bar path { fill: none; stroke: var(--ink); stroke-width: 2; }
.scale-bar text { font: italic calc(16px * var(--enlarge)) var(--font-heading); text-anchor: start; }

.rim { fill: var(--card); stroke: var(--tone); stroke-opacity: 0.4; }
.gauge { fill: none; stroke: var(--tone); stroke-width: 4; rotate: -90deg; }
.float { fill: var(--tone); }
.tone-idle .float { r: 5px; }
.number { fill: var(--card); font-size: 16px; font-weight: 700; }
.name { font-size: 16px; font-weight: 600; stroke: var(--sea); stroke-width: 4; stroke-opacity: 0.8; }
.lit .rim { stroke: var(--tone); stroke-width: 16; paint-order: stroke; }

.shift { fill: none; stroke: var(--move); stroke-width: 3.5; stroke-linejoin: round; }
