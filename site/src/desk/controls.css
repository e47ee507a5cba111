.controls { display: grid; grid-template-columns: 1fr auto; gap: 0.35rem 0.5rem; }

button { height: 3rem; border-radius: 0.7rem; }
.primary { font: 700 1.2rem var(--font-heading); }
.skip { width: 3rem; padding: 0; border-color: var(--rule); background: var(--sheet); }
input { grid-column: 1 / -1; width: 100%; margin: 0; }

/* The slider shares the buttons' row, unless that would leave it under 100 pixels. */
@variant phone {
  .controls { display: flex; flex-wrap: wrap; align-items: center; }
  button { height: 2.6rem; }

  /* Beside the buttons, the slider takes nearly all the spare room, since 9999 dwarfs 1. Once it
     has wrapped, the start button fills the row that it left. */
  .primary { flex: 1 0 11.5rem; }
  input { flex: 9999 0 100px; min-width: 0; }
}

/* The buttons give up some room, so that it usually can. */
@variant small-phone {
  .controls { column-gap: 6px; }
  .primary { flex-basis: 8.2rem; padding-inline: 0; }
  .primary :global(svg) { display: none; }
  .skip { width: 2.6rem; }
}

/* With a large font, the dock needs all the height that it can save. */
@variant large-font-phone {
  button { height: 44px; min-height: 0; }
}

@variant phone-px {
  .primary { font-size: 1.05rem; }
}

@variant small-phone-px {
  .primary { font-size: 1rem; }
}
