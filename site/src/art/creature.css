/* The inner group sets --talent again for the coat, so the knack's color is kept here. */
.creature {
  --marking: var(--talent);
  stroke: var(--ink);
  stroke-width: 2;
  stroke-linecap: round;
  stroke-linejoin: round;
}

.coat { fill: var(--talent); }
.marking { fill: var(--marking); }
.pale, .belly { fill: color-mix(in srgb, var(--talent) 24%, #fffaf0); }
.horn { fill: #ffe3a3; }
.pupil { fill: var(--ink); }
.glint { fill: white; }
.cheek { fill: #ff5d7d; opacity: 0.5; }
.flat, .belly, .pupil, .glint, .cheek { stroke: none; }
.stroke { fill: none; stroke-width: 1.7; }
.stripe { fill: none; stroke: var(--marking); stroke-width: 3; }
.stripe.bold { stroke-width: 5; }
