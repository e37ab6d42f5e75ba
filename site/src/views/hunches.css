text { fill: var(--paper); font-size: 13px; text-anchor: middle; }
rect { fill: var(--night); stroke: color-mix(in srgb, var(--hat) 60%, white); stroke-width: 2; stroke-dasharray: 5 3; }
.legend { fill: var(--mist); font-size: 14px; }
.guess { animation: appear 0.4s; }

@keyframes appear {
  from { opacity: 0; }
}

@media (width <= 32rem) {
  .likelihood > * { scale: 1.45; }
  .legend { font-size: 21px; translate: 0 22px; }
}
