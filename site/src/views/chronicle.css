.chronicle { display: flex; flex: 1; flex-wrap: wrap; gap: 0.5rem; margin: 0; padding: 0; list-style: none; }
li { display: flex; flex: 1 1 7.5rem; max-width: 14rem; margin: 0; }
strong { color: var(--gold); font: 700 1.05rem var(--font-heading); }
.aside { color: var(--mist); font-style: italic; }
.leavers { display: grid; grid-auto-columns: minmax(0, 2.75rem); grid-auto-flow: column; }

button {
  display: flex;
  flex: 1;
  flex-direction: column;
  align-items: start;
  justify-content: start;
  gap: 0.3rem;
  padding: 0.75rem;
  border: 1px solid var(--edge);
  border-radius: 0.6rem;
  background: var(--night);
  line-height: 1.25;
  opacity: 1;
  text-align: left;
}

button:enabled:hover, button[aria-pressed="true"] { border-color: var(--gold); }
button[aria-pressed="true"] { background: var(--edge); }
