select { flex: 1; width: 0; min-height: 1.9rem; padding-block: 0; background-color: var(--night); }
.pots { display: grid; grid-template-columns: repeat(3, 1fr); gap: 0.35rem; margin-top: 0.2rem; }

.pots button {
  --star-size: 1.6rem;
  display: grid;
  justify-items: center;
  gap: 0;
  padding: 0.2rem 0;
  border-color: var(--edge);
  background: var(--night);
  font-size: 0.8rem;
  line-height: 1.1;
}

.pots button:enabled:hover { border-color: var(--talent); }
.pots button[aria-pressed="true"] { background: var(--talent); color: var(--ink); box-shadow: 0 0 0.75rem var(--talent); }

.brush-mark { color: var(--ink); pointer-events: none; transition: translate 0.3s; }
.brush-mark circle { fill: var(--gold); stroke: var(--ink); stroke-width: 2; }
.bristles { width: 18px; height: 18px; }

@media (width <= 56rem) {
  .pots { grid-template-columns: repeat(6, 1fr); }
}
