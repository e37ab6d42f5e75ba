.guide { width: min(54rem, 100vw - 1.5rem); max-width: none; }
.spread { display: grid; grid-template-columns: repeat(auto-fit, minmax(min(19rem, 100%), 1fr)); gap: 1rem 2.5rem; }
h2[tabindex] { margin-bottom: 0.5rem; color: var(--gold); font-size: 2rem; outline: none; }
.spread p { font-size: 0.95rem; }
.spread > :first-child p + p { margin-top: 0.5rem; }
.step { gap: 0.25rem; }
.step p { margin-bottom: 0.9rem; }
.master { margin-top: 1.25rem; padding-top: 0.75rem; border-top: 1px solid var(--edge); }
.points { display: grid; grid-template-columns: repeat(auto-fit, minmax(min(19rem, 100%), 1fr)); column-gap: 2.5rem; }
.points b { color: var(--paper); }
.demonstration { margin-top: 1rem; }

/* The cards jump back, so that starting over doesn't look like a second trade. */
.demonstration.reset :global(.held) { transition: none; }
