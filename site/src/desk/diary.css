.diary {
  margin: 0;
  padding: 0 0.75rem;
  border: 1px solid var(--rule);
  border-radius: 0.7rem;
  background: var(--sheet);
  list-style: none;
}

li { display: flex; align-items: center; gap: 0.5rem; min-height: 2.25rem; margin: 0; line-height: 1.15; }
li + li { border-top: 1px dashed var(--rule); }

.when { flex: none; width: 3.3rem; font-size: 0.85rem; font-weight: 700; }
.what { flex: 1; font: 1rem / 1.1 var(--font-heading); }
.what bdi { white-space: pre-wrap; overflow-wrap: anywhere; }
.note { max-width: 8rem; color: var(--faded-ink); font-size: 0.8rem; font-weight: 700; text-align: end; }
[data-status=kept] .note { color: var(--green); }
[data-status=missed] .note { color: var(--red); }

.arrivals { margin: 0.5rem 0 0; font-size: 0.9rem; line-height: 1.35; }
.offers { display: flex; flex-wrap: wrap; gap: 0.5rem; margin-top: 0.5rem; }

@variant laptop {
  .note { max-width: 5.2rem; }
}

@variant tablet {
  .appointments { grid-column: 1 / -1; padding: 0.5rem 12px 1rem; }
}

/* The appointment goes on a line under its date. */
@variant large-font-phone {
  li { flex-wrap: wrap; row-gap: 0; padding-block: 0.25rem; }
  .what { flex-basis: 100%; }
  .note { max-width: none; text-align: start; }
}
