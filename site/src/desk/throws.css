.tiles { display: flex; gap: 0.4rem; }

.tile {
  container-type: inline-size;
  display: grid;
  flex: 0 1 3.6rem;
  min-width: 0;
  overflow: hidden;
  border: 2px solid var(--ink);
  border-radius: 0.7rem;
  background: var(--sheet);
  transition: background-color 0.15s;
}

.tile.selected { background: var(--gold); }

.tile button { display: grid; place-items: center; height: 2rem; border-radius: 0; }
.tile button[aria-disabled=false]:hover { background: rgb(37 33 59 / 0.1); }
.tile button[aria-disabled=true] { opacity: 0.25; }
button { touch-action: manipulation; }

/* In a long list the digits shrink, if two wouldn't fit their tile. */
.height {
  --size: 2.2rem;
  font: 700 min(var(--size), 95cqi) / calc(var(--size) * 1.1) var(--font-heading);
  font-variant-numeric: lining-nums;
  text-align: center;
}

.length { display: grid; flex: none; gap: 0.4rem; }
.dashed { width: 2.6rem; height: auto; padding: 0; border: 2px dashed #a8997a; border-radius: 0.7rem; background: none; box-shadow: none; }
.dashed[aria-disabled=false]:hover { border-color: var(--ink); background: var(--sheet); }

.balance { margin: 0.5rem 0 0; color: var(--red); font-size: 0.9rem; }
.balance.balanced { color: var(--green); }

.aids { display: flex; justify-content: space-between; align-items: center; gap: 0.3rem; margin-top: 0.4rem; }
.best { flex: none; padding-inline: 0.4rem; }

.height:focus-visible { outline: none; }
.tile:has(.height:focus-visible) { outline: 3px solid var(--red); outline-offset: 1px; }

.caret { flex: none; width: 3px; margin: 1.9rem -0.15rem; border-radius: 2px; outline: none; }
.caret:focus { background: var(--red); }

@variant tablet-only {
  .aids { flex-wrap: wrap; }
}

@variant phone {
  .throws { display: grid; grid-template-columns: 1fr auto; align-items: center; gap: 0.3rem 0.5rem; }
  .tiles { grid-column: 1 / -1; gap: 0.3rem; min-width: 0; }
  .tile button { height: 1.6rem; }
  .balance { display: flex; align-items: center; height: 2rem; margin: 0; line-height: 1.15; }
  .aids { margin: 0; }
  h3 { position: absolute; clip-path: inset(50%); }
}

/* The average, the hint and both buttons share a row, since another would cover the calendar. */
@variant upright-phone {
  .throws { column-gap: 0.3rem; }
  .best { width: 3.2rem; height: 2rem; padding: 0; line-height: 1.1; white-space: normal; }
}

/* With a large font, there's room beside the average for only one button. */
@variant large-font-phone {
  .throws:has(:global(.hint b), .best) { grid-template-columns: minmax(0, 1fr); }
  .tiles { gap: 4px; }
  .tile button { height: 26px; }
  .dashed { width: 36px; min-height: 0; }
  .aids { justify-content: end; }
}

@variant laptop-px {
  .height { --size: 1.8rem; }
}

@variant phone-px {
  .height { --size: 1.5rem; }
  .balance { font-size: 0.78rem; }
}

@variant upright-phone-px {
  .best { font-size: 0.75rem; }
  .throws:has(:global(.hint b)) .balance { font-size: 0.7rem; line-height: 1.05; }
}
