.circle { grid-area: circle; width: 100%; height: 100%; min-height: 0; overflow: visible; user-select: none; }
.chalk { fill: none; stroke: #7d6bd0; stroke-width: 1.5; }
.floor { fill: #1d1642; filter: drop-shadow(0 0 28px #7b5cf066); }
.runes { stroke-width: 9; stroke-dasharray: 2 6 2 14 8 6 2 13.4; opacity: 0.6; }
.faint { opacity: 0.2; }
.sitter { transition: filter 0.4s; }
.name-tag { fill: var(--night); stroke: var(--edge); }
.sitter text { font: 700 17px var(--font-heading); fill: var(--paper); text-anchor: middle; }
.held { transition: translate 0.9s ease-in-out, filter 0.4s; }
