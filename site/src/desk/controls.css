.controls { display: grid; grid-template-columns: 1fr auto; gap: 0.35rem 0.5rem; }

button { height: 3rem; border-radius: 0.7rem; }
.primary { font: 700 1.2rem var(--font-heading); }
.skip { width: 3rem; padding: 0; border-color: var(--rule); background: var(--sheet); }
input { grid-column: 1 / -1; width: 100%; margin: 0; }
