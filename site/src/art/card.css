.animal-card, .figurine { display: block; width: 100%; overflow: visible; }
.stock { fill: var(--paper); stroke: var(--ink); stroke-width: 1.5; }
.backdrop { fill: color-mix(in oklab, var(--talent) 42%, #2b2156); }
.halo { fill: color-mix(in srgb, var(--talent) 30%, #fffaf0); opacity: 0.55; }
.twinkle { fill: var(--paper); opacity: 0.8; }
.card-name { font: 700 16px var(--font-heading); fill: var(--ink); text-anchor: middle; }
.aura { fill: var(--talent); filter: drop-shadow(0 0 8px var(--talent)); }
.aura.rivals { fill: var(--night); stroke: var(--talent); stroke-width: 4; stroke-dasharray: 9 6; filter: none; }
