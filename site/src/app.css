.app { min-height: 100dvh; background: var(--paper); }

/* The month's name has a band of sky to itself, above the highest throws. */
.billing { padding: 0.25rem 1rem; background: var(--sky-top); color: var(--starlight); text-align: center; }

.billing h2 { margin: 0; font-size: 2.4rem; line-height: 1.15; color: inherit; }
.billing p { margin: 0; font: italic 1.05rem var(--font-heading); color: inherit; }

.desk {
  display: grid;
  grid-template-columns: minmax(0, 1.05fr) minmax(0, 1fr) minmax(0, 1.1fr);
  gap: 1.25rem 2rem;
  align-items: start;
  max-width: 84rem;
  margin-inline: auto;
  padding: 0.75rem 2.5rem 2rem;
}

.dock { display: contents; }
.playback { display: flex; flex-direction: column; gap: 0.4rem; }

@variant not-laptop-px {
  .billing { display: flex; flex-wrap: wrap; justify-content: center; align-items: baseline; gap: 0 1.25rem; padding-top: 0; }
}

@variant laptop {
  .desk { grid-template-columns: minmax(0, 1fr) minmax(0, 0.9fr) minmax(0, 1.15fr); column-gap: 1.25rem; padding-inline: 1.25rem; }
}

@variant tablet-px {
  .billing h2 { font-size: 1.7rem; }
  .billing p { font-size: 1rem; line-height: 1.25; }
}

@variant tablet {
  .desk { grid-template-columns: repeat(2, minmax(0, 1fr)); padding-inline: 16px; }
}

@variant phone {
  .desk { grid-template-columns: minmax(0, 1fr); }
}

/* The calendar is taller than the window here, so the controls stay along the bottom. The verdict
   goes above them, so that it can grow without moving them from under the player's finger. */
@variant docked {
  .app { display: flex; flex-direction: column; }
  .app main { display: flex; flex: 1; flex-direction: column; }
  .desk { display: contents; }
  .playback :global(.verdict) { order: -1; }

  .dock {
    position: sticky;
    bottom: 0;
    order: 1;
    display: grid;
    grid-template-columns: repeat(2, minmax(0, 1fr));
    gap: 0.4rem 1.5rem;
    align-items: end;
    margin-top: auto;
    padding: 0.6rem 12px;
    border-top: 1px solid var(--rule);
    background: var(--paper);
    box-shadow: 0 -0.4rem 1rem rgb(37 33 59 / 0.18);
  }
}

@variant phone-docked {
  .dock { grid-template-columns: minmax(0, 1fr); }
  .playback { display: contents; }
}

/* At the bottom, a toast would cover the docked controls. */
.app :global(.toasts) { --toasts-inset: 3rem 1rem auto auto; }
