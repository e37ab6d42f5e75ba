.arrow { stroke: currentColor; stroke-linecap: round; stroke-linejoin: round; transition: color 0.3s; }
.shaft { fill: none; stroke-width: 3.5; }
.head { fill: currentColor; stroke-width: 2; }
.wish, .hunch { color: color-mix(in srgb, var(--hat) 60%, white); }
.hunch .shaft { stroke-dasharray: 5 8; }
.ring { color: var(--gold); filter: drop-shadow(0 0 6px #f6a93c); }
.ring .shaft { stroke-width: 5.5; }
:is(.wish, .ring) .shaft { stroke-dasharray: 1; animation: reach 0.5s ease-out; }
:is(.wish, .ring) .head { animation: arrive 0.5s step-end; }

@keyframes reach {
  from { stroke-dashoffset: 1; }
}

@keyframes arrive {
  from { opacity: 0; }
}
