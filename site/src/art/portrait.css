.portrait { stroke: var(--ink); stroke-width: 1.6; stroke-linecap: round; stroke-linejoin: round; }
.medallion { fill: #d9cff5; stroke-width: 4; }
.hatband { fill: none; stroke: var(--paper); stroke-width: 3.5; }
.eye { fill: var(--ink); }
