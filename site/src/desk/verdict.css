.verdict { display: grid; gap: 0.5rem; }

strong { font: 700 1.15rem / 1.25 var(--font-heading); }
p { margin: 0.15rem 0 0; font-size: 0.92rem; line-height: 1.35; }

.won strong { color: var(--green); font-size: 1.5rem; }
.lost strong { color: var(--red); }

.onward { justify-self: start; border-color: var(--green); background: var(--green); color: white; font-weight: 700; }
.onward:hover { background: #1a5e32; }
.year-end { font-weight: 700; }

@variant phone {
  /* Most verdicts fit this height, so the dock's edge seldom moves. */
  .verdict { grid-auto-flow: column; grid-template-columns: 1fr; align-items: start; min-height: 3.5rem; }
  .year-end { max-width: 8.5rem; }
}

@variant large-font-phone {
  .verdict { grid-auto-flow: row; }
  .year-end { max-width: none; }
}

@variant phone-px {
  strong, .won strong { font-size: 1rem; }
  p { margin: 0; font-size: 0.82rem; line-height: 1.25; }
}
