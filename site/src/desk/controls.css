.controls { display: grid; grid-template-columns: 1fr auto; gap: 0.35rem 0.5rem; }

button { height: 3rem; border-radius: 0.7rem; }
.primary { font: 700 1.2rem var(--font-heading); }
.skip { width: 3rem; padding: 0; border-color: var(--rule); background: var(--sheet); }
input { grid-column: 1 / -1; width: 100%; margin: 0; }

@media (width < 640px) {
  .controls { grid-template-columns: 11.5rem auto 1fr; align-items: center; }
  button { height: 2.6rem; }
  .primary { font-size: 1.05rem; }
  input { grid-column: auto; min-width: 0; }
}

/* The buttons give up some room, to leave the slider at least 100 pixels. */
@media (width < 390px) {
  .controls { grid-template-columns: 8.2rem auto 1fr; column-gap: 0.4rem; }
  .primary { padding-inline: 0; font-size: 1rem; }
  .primary :global(svg) { display: none; }
  .skip { width: 2.6rem; }
}
