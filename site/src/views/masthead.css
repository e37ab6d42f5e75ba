.masthead { display: flex; align-items: center; gap: 0.25rem; min-height: 3.5rem; }
h1 { margin-right: 1.25rem; color: var(--gold); font-size: 1.6rem; }
.rounds { display: flex; flex: 1; align-items: center; gap: 0.6rem; color: var(--mist); }
i { width: 0.6rem; height: 0.6rem; border: 1.5px solid #6d60b0; rotate: 45deg; }
.past { border-color: var(--gold); background: var(--gold); }
.present { border-color: var(--gold); box-shadow: 0 0 0.5rem var(--gold); }
h2 { color: var(--gold); font-size: 1.5rem; }
input:not([type="radio"]) { background: var(--night); }
.level small { display: block; color: var(--mist); }

@media (width <= 50rem) {
  .masthead { flex-wrap: wrap; padding-block: 0.5rem; }
  h1 { flex: 1; margin: 0; font-size: 1.35rem; }
  .rounds { flex-basis: 100%; order: 1; }
  button { gap: 0; padding-inline: 0.6rem; }
  button span { font-size: 0; }
}
