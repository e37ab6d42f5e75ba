.notebook {
  --star-size: 1.5rem;
  grid-area: notebook;
  align-self: center;
  padding: 0.75rem;
  border: 1px solid var(--edge);
  border-radius: 1rem;
  background: var(--panel);
}

h2 { font-size: 1.2rem; }
p { margin-bottom: 0.25rem; color: var(--mist); font-size: 0.8rem; line-height: 1.3; }
.notebook :global(:is(th, td)) { height: auto; padding: 0.35rem 1px; }
.notebook th { color: var(--mist); font-size: 0.68rem; font-weight: 400; text-align: center; }
.notebook th:first-child { width: 37%; text-align: left; vertical-align: bottom; }
.rival { max-width: 11rem; }
.rival b { font-family: var(--font-heading); font-size: 0.95rem; }

.wary {
  display: inline-flex;
  align-items: center;
  gap: 0.15rem;
  padding: 0 0.3rem;
  border-radius: 1rem;
  background: var(--paper);
  color: var(--ink);
  font: 700 0.7rem / 1rem var(--font-sans);
  vertical-align: middle;
}

.chance {
  display: block;
  min-width: 1.75rem;
  border-radius: 0.4rem;
  background: color-mix(in srgb, var(--talent) var(--strength), var(--night));
  font-size: 0.7rem;
  line-height: 2.4rem;
  text-align: center;
  transition: background 0.6s;
}

.entry { position: relative; }

/* The tag lies over the top of its cell, so that it makes no row or column any bigger. */
.rumor {
  position: absolute;
  top: 0;
  left: 50%;
  translate: -50%;
  min-width: 100%;
  border-radius: 0.25rem;
  padding: 0 1px;
  background: var(--paper);
  color: var(--ink);
  font-size: 0.62rem;
  line-height: 0.75rem;
  text-align: center;
  white-space: nowrap;
}

.certain { background: var(--talent); color: var(--ink); font-weight: 700; }
.ruled-out { color: #8d84b5; }

@media (width > 70rem) and (height < 44rem) {
  .notebook { padding-block: 0.5rem; }
  .notebook :global(:is(th, td)) { padding-block: 0.1rem; line-height: 1.2; }
}
