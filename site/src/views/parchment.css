.parchment {
  --star-size: 2rem;
  grid-area: list;
  align-self: center;
  display: grid;
  gap: 0.6rem;
  padding: 1rem;
}

h2 { font-size: 1.2rem; border-bottom: 1px solid #2a1e3f33; }
h3 { font-size: 1.05rem; }
small { color: #62527a; }
.rumor { padding: 0 0.35rem; border-radius: 1rem; background: var(--ink); color: var(--paper); font-size: 0.7rem; white-space: nowrap; }
.line { display: grid; grid-template-columns: auto 1fr auto; align-items: baseline; gap: 0.1rem 0.5rem; }
.progress { grid-column: 1 / -1; display: flex; align-items: center; gap: 0.1rem; }
.shelf { display: grid; grid-template-columns: repeat(5, minmax(0, 1fr)); gap: 0.15rem; }
.vacancy { aspect-ratio: 1; border: 1.5px dashed; border-radius: 50%; opacity: 0.25; scale: 0.8; }
.total { display: grid; grid-template-columns: 1fr auto; align-items: center; column-gap: 0.5rem; font: 700 1.2rem / 1 var(--font-heading); }
.total strong { grid-area: 1 / 2 / span 2; font-size: 2rem; line-height: 2.3rem; }
.place-range { font: 0.95rem / 1.1rem var(--font-sans); text-wrap: balance; }
.total:not(:has(.place-range)) strong { grid-row: 1; }

.seal {
  display: grid;
  place-items: center;
  width: var(--star-size);
  height: var(--star-size);
  margin-left: 0.3rem;
  border: 1px solid;
  border-radius: 50%;
  font-size: calc(var(--star-size) * 0.45);
  font-weight: 700;
  opacity: 0.45;
}

.seal.earned { border-color: #7d1c2b; background: #b92f43; color: white; opacity: 1; animation: stamp 0.4s ease-in; }

@keyframes stamp {
  from { scale: 2.2; opacity: 0; }
}

@media (width > 70rem) and (height < 44rem) {
  .parchment { --star-size: 1.55rem; gap: 0.3rem; padding-block: 0.4rem; }
}
