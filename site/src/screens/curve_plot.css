svg { display: block; width: 100%; height: auto; overflow: visible; }
text { fill: var(--muted-foreground); font-size: 13px; text-anchor: middle; }
.fill { text-anchor: end; }
.limit { fill: var(--due); text-anchor: start; }
.grid { stroke: var(--border); }
.past-limit { fill: var(--due); fill-opacity: 0.07; }
.doubt { fill: var(--haul); fill-opacity: 0.13; }
.haul { fill: var(--rich); fill-opacity: 0.5; }
.curve { fill: none; stroke: var(--haul); stroke-width: 3; stroke-linecap: round; }

@media (width < 32rem) { text { font-size: 17px; } }
