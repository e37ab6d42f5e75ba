.consult { display: none; }
.flaps { display: grid; grid-template-columns: 1fr 1fr; gap: 0.35rem; }
button { min-height: 2.75rem; padding-inline: 0.4rem; border-color: var(--edge); background: var(--night); }
button[aria-expanded="true"] { border-color: var(--gold); background: var(--edge); color: var(--gold); }

@media (width <= 70rem) {
  .consult { grid-column: 1 / -1; display: flex; flex-direction: column; gap: 0.5rem; }
  .consult > :global(section) { width: min(100%, 30rem); }
  .consult > :global(.notebook) { padding: 0; border: 0; }
}
