.circle { grid-area: circle; width: 100%; height: 100%; min-height: 0; overflow: visible; user-select: none; }
.chalk { fill: none; stroke: #7d6bd0; stroke-width: 1.5; }
.floor { fill: #1d1642; filter: drop-shadow(0 0 28px #7b5cf066); }
.runes { stroke-width: 9; stroke-dasharray: 2 6 2 14 8 6 2 13.4; opacity: 0.6; }
.faint { opacity: 0.2; }
.sitter { transition: filter 0.4s; }
.name-tag { fill: var(--night); stroke: var(--edge); }
.sitter text { font: 700 17px var(--font-heading); fill: var(--paper); text-anchor: middle; }
.wary { color: var(--ink); translate: 0 -32px; }
.wary rect { fill: var(--paper); stroke: var(--ink); }
.wary .eye { width: 16px; height: 16px; }
.wary text { font: 700 15px var(--font-sans); fill: var(--ink); }
.held { transition: translate 0.9s ease-in-out, filter 0.4s; }

@media (width <= 32rem) {
  .wary { scale: 1.2; }
}
