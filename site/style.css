@import "stet/look";

@palette { color: #8b6fe8 }

:root {
  --font-heading: "Iowan Old Style", "Palatino Linotype", Palatino, Georgia, "Liberation Serif", serif;
  --night: #171230;
  --panel: #231c46;
  --edge: #3d3470;
  --ink: #2a1e3f;
  --paper: #fbf1dc;
  --gold: #f6c964;
  --mist: #bdb4e0;
}

.talent-fire { --talent: #ff8a54; }
.talent-tide { --talent: #58bdf0; }
.talent-herb { --talent: #7fd173; }
.talent-moon { --talent: #b69cff; }
.talent-storm { --talent: #ffd94d; }
.talent-song { --talent: #ff94c6; }

body {
  background: radial-gradient(ellipse at 50% 35%, #322668, var(--night) 70%) var(--night);
  min-height: 100dvh;
}
