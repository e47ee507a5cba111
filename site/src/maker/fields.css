.arrival-fields :global(li) { grid-template-columns: auto minmax(0, 1fr) minmax(0, 1fr) auto; }
.appointment-fields :global(li) { grid-template-columns: 7.4rem 7.2rem minmax(0, 1fr) auto; }

select, input { width: 100%; min-width: 0; background-color: var(--sheet); }
label { display: flex; align-items: center; gap: 0.4rem; font: italic 1rem var(--font-heading); }
input { font-family: var(--font-sans); font-style: normal; }

@variant maker-two-line-appointments {
  .appointment-fields :global(li) { grid-template-columns: minmax(0, 1fr) minmax(0, 1fr) auto; padding-block: 0.4rem; }
  .appointment-fields label { grid-column: 1 / 3; }
  .appointment-fields :global(.remove) { grid-area: 1 / 3 / 3; }
}

/* With a large font, two choices on a line would be too narrow to read. */
@variant large-font-phone {
  .arrival-fields :global(li) { grid-template-columns: auto minmax(0, 1fr) auto; padding-block: 0.4rem; }
  .arrival-fields select { grid-column: 2; }
  .arrival-fields :global(.remove) { grid-area: 1 / 3 / 3; }
  .appointment-fields select { grid-column: 1 / 3; }
}
