@import "stet/look";

@palette { color: #8b6fe8 }

:root {
  --font-heading: "Iowan Old Style", "Palatino Linotype", Palatino, Georgia, "Liberation Serif", serif;
  --night: #171230;
  --panel: #231c46;
  --edge: #3d3470;
  --ink: #2a1e3f;
  --paper: #fbf1dc;
  --gold: #f6c964;
  --mist: #bdb4e0;
}

.talent-fire { --talent: #ff8a54; }
.talent-tide { --talent: #58bdf0; }
.talent-herb { --talent: #7fd173; }
.talent-moon { --talent: #b69cff; }
.talent-storm { --talent: #ffd94d; }
.talent-song { --talent: #ff94c6; }

body {
  background: radial-gradient(ellipse at 50% 35%, #322668, var(--night) 70%) var(--night);
  min-height: 100dvh;
}

h1, h2, h3, p { margin: 0; }
h1, h2, h3 { font-family: var(--font-heading); letter-spacing: 0; }
dialog { border: 1px solid var(--edge); border-radius: 1.25rem; background: var(--panel); }

.page { max-width: 104rem; margin-inline: auto; padding: 0 1rem 0.75rem; }

.board {
  display: grid;
  grid-template:
    "list circle notebook" minmax(26rem, 1fr)
    "desk desk desk" auto
    / 16rem minmax(0, 1fr) 20.5rem;
  gap: 0.75rem;
  min-height: min(100dvh - 4.25rem, 62rem);
  outline: none;
}

.desk {
  grid-area: desk;
  display: grid;
  gap: 1.75rem;
  min-height: 15.25rem;
  padding: 0.75rem 1rem;
  border: 1px solid var(--edge);
  border-radius: 1rem;
  background: var(--panel);
}

.step { display: flex; flex-direction: column; gap: 0.5rem; min-width: 0; }
.step header { display: flex; flex-wrap: wrap; align-items: center; gap: 0 0.75rem; }
.step header button { margin-left: auto; }
.step h2 { display: flex; align-items: center; gap: 0.5rem; min-height: 1.75rem; font-size: 1.25rem; }
.step p { color: var(--mist); font-size: 0.875rem; }

.step h2 b {
  width: 1.5rem;
  border-radius: 50%;
  background: var(--edge);
  color: var(--gold);
  font: 700 0.85rem / 1.5rem var(--font-sans);
  text-align: center;
}

/* Each screen has one gilded button, which moves the game on. */
.gilded {
  min-height: 3rem;
  margin-top: auto;
  padding-inline: 1.25rem;
  border: 0;
  border-radius: 0.75rem;
  background: linear-gradient(#ffe08f, #eeb243);
  color: var(--ink);
  font: 700 1.15rem var(--font-heading);
}

.gilded:hover { box-shadow: 0 0 1.25rem #f6c96488; }
.sober { min-height: 3rem; margin-top: auto; padding-inline: 1.25rem; border-radius: 0.75rem; background: var(--edge); }

.paper {
  border-radius: 0.4rem 1rem 0.4rem 1rem;
  background: var(--paper);
  box-shadow: inset 0 0 2.5rem #d9b26b88, 0 0.5rem 1.5rem #0006;
  color: var(--ink);
}

/* The tables take on the color of the panel that they're in. */
.ledger { --border: var(--edge); border: 0 solid var(--edge); background: none; box-shadow: none; }
.ledger :is(table, thead, tbody, tr, th, td) { --row-background: transparent; border-color: var(--edge); background: none; }

/* The circle takes what room is left, and doesn't ask for more. */
@media (width > 70rem) {
  .board > svg { contain: size; }
}

/* The board shrinks to fit a short laptop screen, and grows to fill a large one. */
@media (width > 70rem) and (height < 47rem) {
  :root { font-size: 87.5%; }
}

@media (width > 70rem) and (height < 44rem) {
  .page { padding-bottom: 0.5rem; }
  .board { grid-template-rows: minmax(21rem, 1fr) auto; gap: 0.5rem; min-height: calc(100dvh - 4rem); }
  .desk { padding-block: 0.5rem; }
}

@media (width >= 100rem) and (height >= 56rem) {
  :root { font-size: 118%; }
}

@media (width <= 70rem) {
  .board {
    grid-template:
      "circle circle" min(70vw, 30rem)
      "desk desk"
      "list notebook"
      / 16rem minmax(0, 1fr);
    min-height: 0;
  }

  /* While you plan, the desk has the list and the notebook in it. */
  .board:has(> .planning) > section { display: none; }
}

@media (width <= 44rem) {
  .page { padding-inline: 0.5rem; }
  .board { grid-template: "circle" "desk" "list" "notebook" / minmax(0, 1fr); }
  .desk { gap: 1rem; padding-inline: 0.75rem; }
}

@media (prefers-reduced-motion: reduce) {
  * { animation: none !important; transition: none !important; }
}
