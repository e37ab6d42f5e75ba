.hand {
  display: grid;
  grid-template-columns: repeat(6, minmax(0, 6.25rem));
  justify-content: space-around;
  gap: 0.5rem;
}

/* A row's position is left to sortable, which fixes a lifted one to the window. */
.hand :global(li) { display: grid; grid-template-columns: 100%; padding: 0; border: 0; background: none; }
.hand :global(li > *) { grid-area: 1 / 1; }
.choice { position: relative; width: 100%; font-size: 0.8rem; text-align: center; cursor: grab; }
.unwanted :global(.animal-card) { opacity: 0.6; }
.owner { color: var(--mist); }
.own { color: var(--gold); font-weight: 700; }

/* Each card's handle is a clear disk over its number in the ranking. */
.position, .hand :global(li > button) {
  place-self: start;
  width: 1.6rem;
  min-width: 0;
  height: 1.6rem;
  min-height: 0;
  margin: -0.35rem 0 0 -0.2rem;
  border-radius: 50%;
}

.position {
  z-index: 1;
  display: grid;
  place-items: center;
  border: 2px solid var(--paper);
  background: var(--ink);
  color: var(--paper);
  font-size: 0.8rem;
  font-weight: 700;
  line-height: 1;
}

.hand :global(li > button) { z-index: 2; padding: 0; border: 0; background: none; opacity: 1; }
.hand :global(li > button::before), .hand :global(li > button > *) { display: none; }

.worth {
  position: absolute;
  inset: -0.35rem 0 auto auto;
  min-width: 2rem;
  padding: 0 0.3rem;
  border: 2px solid var(--ink);
  border-radius: 1rem;
  background: var(--gold);
  color: var(--ink);
  font-size: 0.95rem;
  font-weight: 700;
}

.odds {
  display: block;
  border-radius: 1rem;
  background: linear-gradient(90deg, #2c7a5b var(--filled), var(--night) 0);
  font-size: 0.75rem;
  white-space: nowrap;
}

@media (width <= 32rem) {
  .hand { grid-template-columns: repeat(3, minmax(0, 5.75rem)); row-gap: 1rem; }
}
