ul { display: grid; gap: 0.15rem; margin: 0 -0.4rem; padding: 0; list-style: none; }

li { display: grid; align-items: center; gap: 0.25rem 0.4rem; margin: 0; padding: 0.2rem 0.4rem; border-radius: 0.6rem; }
li.marked { background: #ffdcd4; }
.arrival-fields li { grid-template-columns: auto minmax(0, 1fr) minmax(0, 1fr) auto; }
.appointment-fields li { grid-template-columns: 7.4rem 7.2rem minmax(0, 1fr) auto; }

select, input { width: 100%; min-width: 0; background-color: var(--sheet); }
label { display: flex; align-items: center; gap: 0.4rem; font: italic 1rem var(--font-heading); }
input { font-family: var(--font-sans); font-style: normal; }

.fault { grid-column: 1 / -1; margin: 0; color: #9c241b; font-size: 0.88rem; font-weight: 700; line-height: 1.25; }
.add { margin-top: 0.4rem; border: 2px dashed #a8997a; background: none; box-shadow: none; }

@media (width < 47.5em) {
  .appointment-fields li { grid-template-columns: minmax(0, 1fr) minmax(0, 1fr) auto; padding-block: 0.4rem; }
  .appointment-fields label { grid-column: 1 / 3; }
  .appointment-fields .remove { grid-area: 1 / 3 / 3; }
}

/* With a large font, two choices on a line would be too narrow to read. */
@media (width < 20em) {
  .arrival-fields li { grid-template-columns: auto minmax(0, 1fr) auto; padding-block: 0.4rem; }
  .arrival-fields select { grid-column: 2; }
  .arrival-fields .remove { grid-area: 1 / 3 / 3; }
  .appointment-fields select { grid-column: 1 / 3; }
}
