.planning { grid-template-columns: 16.5rem minmax(0, 1fr) 12.5rem; row-gap: 0.5rem; }
.news { grid-column: 1 / -1; display: flex; align-items: center; gap: 0.5rem; padding-bottom: 0.4rem; border-bottom: 1px solid var(--edge); font-size: 0.9rem; }
.dealt { animation: deal 0.6s ease-out; }
.groomable { cursor: pointer; }
.groomable:hover { scale: 1.04; }

@keyframes deal {
  from { translate: 0 0; scale: 0.3; opacity: 0; }
}

@media (width > 70rem) and (height < 44rem) {
  .planning { grid-template-columns: 20rem minmax(0, 1fr) 12.5rem; }
}

@media (width <= 70rem) {
  .planning { grid-template-columns: 15rem minmax(0, 1fr); grid-auto-flow: dense; gap: 1rem; }
  .planning > :last-child { grid-column: 1 / -1; }
}

@media (width <= 56rem) {
  .planning { grid-template-columns: minmax(0, 1fr); }
}
