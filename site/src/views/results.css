.results {
  grid-area: 1 / 1 / -1 / -1;
  display: grid;
  grid-template-columns: minmax(0, 5fr) minmax(0, 6fr);
  align-items: center;
  gap: 2rem;
  width: min(100%, 78rem);
  margin: auto;
}

.curtain-call { display: grid; justify-items: center; gap: 0.75rem; text-align: center; }
.curtain-call h2 { font-size: clamp(2rem, 4vw, 3rem); line-height: 1.1; outline: none; }
.curtain-call p { color: var(--mist); font-size: 1.1rem; }
.deal strong { color: var(--paper); }
.triumph h2 { color: var(--gold); text-shadow: 0 0 2rem #f6a93c; }
.triumph .fan { filter: drop-shadow(0 0 2.5rem #f6a93c99); }
.fan { display: flex; justify-content: center; width: min(100%, 34rem); margin-block: 2rem 3.5rem; }

.fan div {
  width: 20%;
  margin-inline: -0.6%;
  rotate: calc(var(--offset) * 5deg);
  translate: 0 calc(var(--offset) * var(--offset) * 4%);
  animation: spread 0.9s ease-out;
}

@keyframes spread {
  from { rotate: 0deg; translate: calc(var(--offset) * -94%) 0; }
}

.register { --star-size: 1.4rem; padding: 1.25rem; }
.register h2 { font-size: 1.4rem; text-align: center; }
.register :global(:is(th, td)) { padding: 0.6rem 0.5rem; border-bottom: 1px solid #2a1e3f26; color: var(--ink); }
.register :global(td:nth-child(2)) { width: 42%; }
.register :global(tr:has(.you) td) { background: #f6c96466; }
.entrant { display: flex; align-items: center; gap: 0.5rem; font: 700 1.05rem var(--font-heading); white-space: nowrap; }
.entrant svg { flex: none; width: 2.75rem; }
.score { font: 700 1.6rem var(--font-heading); }

@media (width <= 70rem) {
  .results { grid-template-columns: minmax(0, 1fr); max-width: 44rem; padding-top: 1rem; }
}

@media (width <= 44rem) {
  .fan { width: 94%; margin-block: 1rem 2rem; }
  .register { --star-size: 0.95rem; padding: 0.75rem 0.5rem; }
  .register :global(:is(th, td)) { padding-inline: 0.2rem; }
  .entrant { font-size: 0.9rem; }
  .entrant svg { display: none; }
}
