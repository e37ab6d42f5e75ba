.hand {
  display: grid;
  grid-template-columns: repeat(6, minmax(0, 6.25rem));
  justify-content: space-around;
  gap: 0.5rem;
  counter-reset: place;
}

/* A row's position is left to sortable, which fixes a lifted one to the window. */
.hand :global(li) { display: grid; grid-template-columns: 100%; padding: 0; border: 0; background: none; }
.hand :global(li > *) { grid-area: 1 / 1; }
.choice { position: relative; width: 100%; font-size: 0.8rem; text-align: center; cursor: grab; }
.unwanted :global(.animal-card) { opacity: 0.6; }
.owner { color: var(--mist); }
.own { color: var(--gold); font-weight: 700; }

/* Each card's handle doubles as its number in the ranking. */
.hand :global(li > button) {
  z-index: 1;
  place-self: start;
  display: grid;
  place-items: center;
  width: 1.6rem;
  min-width: 0;
  height: 1.6rem;
  min-height: 0;
  margin: -0.35rem 0 0 -0.2rem;
  padding: 0;
  border: 2px solid var(--paper);
  border-radius: 50%;
  background: var(--ink);
  color: var(--paper);
  counter-increment: place;
  font-size: 0.8rem;
  font-weight: 700;
  opacity: 1;
}

.hand :global(li > button::before) { all: unset; content: counter(place); }
.hand :global(li > button > *) { display: none; }

.worth {
  position: absolute;
  inset: -0.35rem 0 auto auto;
  min-width: 2rem;
  padding: 0 0.3rem;
  border: 2px solid var(--ink);
  border-radius: 1rem;
  background: var(--gold);
  color: var(--ink);
  font-size: 0.95rem;
  font-weight: 700;
}

.odds {
  display: block;
  border-radius: 1rem;
  background: linear-gradient(90deg, #2c7a5b var(--filled), var(--night) 0);
  font-size: 0.75rem;
  white-space: nowrap;
}

@media (width <= 32rem) {
  .hand { grid-template-columns: repeat(3, minmax(0, 5.75rem)); row-gap: 1rem; }
}
