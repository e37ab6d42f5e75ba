.review { grid-template-columns: minmax(0, 1fr) 19.5rem; }
.gone { opacity: 0.3; transition: opacity 0.4s; }
.skip { min-height: 3rem; margin-top: auto; border-color: var(--edge); background: none; }
.prize { display: grid; grid-template-columns: 6.25rem 1fr; align-items: center; gap: 1rem; animation: rise 0.5s ease-out; }

@keyframes rise {
  from { translate: 0 1rem; opacity: 0; }
}
