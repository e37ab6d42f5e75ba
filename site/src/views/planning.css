.planning { grid-template-columns: 16.5rem minmax(0, 1fr) 12.5rem; }
.dealt { animation: deal 0.6s ease-out; cursor: pointer; }
.dealt:hover { scale: 1.04; }

@keyframes deal {
  from { translate: 0 0; scale: 0.3; opacity: 0; }
}
