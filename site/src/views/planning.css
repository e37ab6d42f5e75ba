.planning { grid-template-columns: minmax(0, 1fr) 12.5rem; }
.dealt { animation: deal 0.6s ease-out; }

@keyframes deal {
  from { translate: 0 0; scale: 0.3; opacity: 0; }
}
