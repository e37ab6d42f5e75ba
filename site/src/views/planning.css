.planning { grid-template-columns: 16.5rem minmax(0, 1fr) 12.5rem; }
.dealt { animation: deal 0.6s ease-out; }
.groomable { cursor: pointer; }
.groomable:hover { scale: 1.04; }

@keyframes deal {
  from { translate: 0 0; scale: 0.3; opacity: 0; }
}

@media (width <= 70rem) {
  .planning { grid-template-columns: 15rem minmax(0, 1fr); gap: 1rem; }
  .planning > :last-child { grid-column: 1 / -1; }
}

@media (width <= 56rem) {
  .planning { grid-template-columns: minmax(0, 1fr); }
}
