@import "stet/look";

@palette { color: #8b6fe8 }

:root {
  --font-heading: "Iowan Old Style", "Palatino Linotype", Palatino, Georgia, "Liberation Serif", serif;
  --night: #171230;
  --panel: #231c46;
  --edge: #3d3470;
  --ink: #2a1e3f;
  --paper: #fbf1dc;
  --gold: #f6c964;
  --mist: #bdb4e0;
}

.talent-fire { --talent: #ff8a54; }
.talent-tide { --talent: #58bdf0; }
.talent-herb { --talent: #7fd173; }
.talent-moon { --talent: #b69cff; }
.talent-storm { --talent: #ffd94d; }
.talent-song { --talent: #ff94c6; }

body {
  background: radial-gradient(ellipse at 50% 35%, #322668, var(--night) 70%) var(--night);
  min-height: 100dvh;
}

.page { max-width: 104rem; margin-inline: auto; padding: 0 1rem 0.75rem; }
.masthead { display: flex; align-items: center; gap: 0.25rem 1.25rem; min-height: 3.5rem; }
.masthead h1 { font-size: 1.6rem; color: var(--gold); }

.board {
  display: grid;
  grid-template:
    "list circle notebook" minmax(26rem, 1fr)
    "desk desk desk" 14.75rem
    / 16rem minmax(0, 1fr) 20.5rem;
  gap: 0.75rem;
  height: min(100dvh - 4.25rem, 62rem);
}
