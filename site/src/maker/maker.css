.maker {
  display: grid;
  grid-template-columns: minmax(0, 1.15fr) minmax(0, 1.7fr) minmax(0, 1.05fr);
  gap: 1rem 2rem;
  align-items: start;
  width: 100%;
  max-width: 84rem;
  margin-inline: auto;
  padding: 0.75rem 2.5rem 2rem;
}

.opening { display: grid; gap: 0.9rem; }
label { display: flex; flex-wrap: wrap; align-items: center; gap: 0.25rem 0.75rem; font: 700 1.2rem var(--font-heading); white-space: nowrap; }
select { flex: 1 8rem; min-width: 0; background-color: var(--sheet); font-family: var(--font-sans); font-weight: 400; }

.ruling {
  position: sticky;
  top: 0.75rem;
  display: grid;
  gap: 0.6rem;
  padding: 0.9rem 1rem;
  border: 1px solid var(--rule);
  border-radius: 0.7rem;
  background: var(--sheet);
}

.good { --headline-color: var(--green); }
.bad { --headline-color: var(--red); }
.offers { display: flex; flex-wrap: wrap; gap: 0.5rem; }

@variant maker-two-columns {
  .maker { grid-template-columns: minmax(0, 1fr) minmax(0, 1.5fr); column-gap: 1.25rem; padding: 0.75rem 0.75rem 0; }
  .ruling { position: static; grid-column: 1 / -1; margin-inline: -0.75rem; padding: 0.6rem 0.75rem; border-width: 1px 0 0; border-radius: 0; }
}

/* The verdict stays along the bottom, and a field that takes the focus scrolls clear of it. */
@variant maker-docked {
  .maker { flex: 1; grid-template-rows: auto 1fr; }
  .ruling { position: sticky; inset: auto auto 0; align-self: end; box-shadow: 0 -0.4rem 1rem rgb(37 33 59 / 0.18); }
  .maker :global(section :is(select, input, button)), select { scroll-margin-bottom: var(--ruling-height, 10rem); }
}

@variant phone {
  .maker { grid-template: auto auto 1fr / minmax(0, 1fr); }
}

@variant tiny-phone {
  .offers :global(svg) { display: none; }
}

@variant large-font-phone {
  .maker { --ruling-height: 15rem; }
}
