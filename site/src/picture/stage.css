.strip {
  position: relative;
  overflow: clip;
  background: linear-gradient(var(--sky-top), var(--sky-middle) 46%, var(--sky-low) 70%);
}

/* This marks the part of a row that has to be in sight. */
.calendar { position: absolute; inset: auto 0 0; pointer-events: none; }

/* A scroll stops on a whole pixel, so it needs a little to spare. */
.strip, .calendar { scroll-margin-block: 2px calc(var(--dock-height) + 2px); }

/* On a wide window the picture stops growing while the desk is still in sight below it, and the
   ground runs on past its edges. */
svg {
  /* About what the masthead, the month's name and the desk take up, at the usual font. */
  --height-of-the-rest: 338px;

  /* About the shape of the calendar in one row, whose drawing is 1320 by 468. */
  --width-to-height: 2.87;

  display: block;
  width: 100%;
  max-width: clamp(1100px, (100dvh - var(--height-of-the-rest)) * var(--width-to-height), 1900px);
  margin-inline: auto;
  overflow: visible;
  user-select: none;
  -webkit-user-select: none;
  touch-action: pan-y pinch-zoom;
}

.strip:only-child svg { width: 95%; }
svg :global(.page) { cursor: grab; }
