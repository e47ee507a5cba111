.verdict { display: grid; gap: 0.5rem; }

.won { --headline-color: var(--green); }
.lost { --headline-color: var(--red); }
.won :global(strong) { font-size: 1.5rem; }

.onward { justify-self: start; border-color: var(--green); background: var(--green); color: white; font-weight: 700; }
.onward:hover { background: #1a5e32; }
.year-end { font-weight: 700; }

@variant phone {
  /* Most verdicts fit this height, so the dock's edge seldom moves. */
  .verdict { grid-auto-flow: column; grid-template-columns: 1fr; align-items: start; min-height: 3.5rem; }
  .year-end { max-width: 8.5rem; }
}

@variant large-font-phone {
  .verdict { grid-auto-flow: row; }
  .year-end { max-width: none; }
}

@variant phone-px {
  .verdict :global(strong) { font-size: 1rem; }
  .verdict :global(p) { margin: 0; font-size: 0.82rem; line-height: 1.25; }
}
