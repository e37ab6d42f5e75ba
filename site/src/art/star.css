.inline-star { width: var(--star-size, 1.5em); flex: none; vertical-align: middle; }
.star { color: var(--ink); }
.outline { fill: var(--talent); stroke: currentColor; stroke-width: 1.1; stroke-linejoin: round; }
.emblem { width: 13px; height: 13px; stroke-width: 2.6; }
.missing { color: color-mix(in srgb, var(--talent) 55%, var(--ink)); }
.missing .outline { fill-opacity: 0.2; stroke-width: 0.8; stroke-dasharray: 2 2; }
.missing .emblem { stroke-width: 2; }
.glamour { filter: drop-shadow(0 0 3px white); }
.glamour .outline { stroke: white; stroke-width: 1.6; }
.bait { color: var(--talent); }
.bait .outline { fill: var(--night); stroke-width: 1.6; }
