.review { grid-template-columns: minmax(0, 1fr) 19.5rem; }
.gone { filter: brightness(0.4) saturate(0.7); }
.prize { display: grid; grid-template-columns: 6.25rem 1fr; align-items: center; gap: 1rem; animation: rise 0.5s ease-out; }
.grown-wary { color: var(--paper); }
.verdict { margin-top: 0.5rem; font-style: italic; }

@keyframes rise {
  from { translate: 0 1rem; opacity: 0; }
}

@media (width <= 44rem) {
  .review { grid-template-columns: minmax(0, 1fr); }
  .outcome { order: -1; }
}
