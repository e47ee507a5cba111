@import "stet/look";

/* This is only for @custom-variant and @variant. The page uses none of Tailwind's classes, but
   one of ours that had such a name, as `hidden` does, would get Tailwind's rule too. */
@import "tailwindcss/utilities" source(none);

@palette { color: #c2362b; gray: warm }

/* Each view's own styles are in the .css file beside it. They pick a window by one of these names,
   as in `@variant phone { … }`, and each name takes in all the narrower windows too.

   A plain name is for making room for words. It's in em, so that it follows the player's font. Its
   twin in px is the same width at the usual font of 16. That's for sizing the words, so that a
   larger font never makes them smaller. */

/* The desk's three columns close up, and the month's sentence goes under its name. */
@custom-variant laptop (@media (width < 77.5em));
@custom-variant laptop-px (@media (width < 1240px));

/* The desk has two columns. At 1000px the calendar wraps too (layout_for, in picture/layout.stet). */
@custom-variant tablet (@media (width < 62.5em));
@custom-variant tablet-px (@media (width < 1000px));
@custom-variant tablet-only (@media (40em <= width < 62.5em));

/* The desk and the maker have one column. At 640px layout_for gives the calendar a third row. */
@custom-variant phone (@media (width < 40em));
@custom-variant phone-px (@media (width < 640px));

/* The average, the hint and "My best list" are squeezed to stay in one row. */
@custom-variant upright-phone (@media (width < 30em));
@custom-variant upright-phone-px (@media (width < 480px));

/* The start and skip buttons shrink, so that a slider of 100 pixels usually fits beside them. */
@custom-variant small-phone (@media (width < 24.375em));
@custom-variant small-phone-px (@media (width < 390px));

/* Buttons lose their icons or some of their padding. */
@custom-variant tiny-phone (@media (width < 22.5em));
@custom-variant tiny-phone-px (@media (width < 360px));

/* No window is under 320 pixels wide, so only a larger font gets here. */
@custom-variant large-font-phone (@media (width < 20em));

/* The masthead's tools lose their words. Its months take a row of their own on a tablet, and also
   where the tools have their words but a larger font leaves no room for all three parts. */
@custom-variant masthead-icons (@media (width < 1280px));
@custom-variant masthead-two-rows { @media (width < 62.5em), (1280px <= width < 80em) { @slot; } }

/* The maker's verdict goes under its fields, and then each occasion goes under its date. */
@custom-variant maker-two-columns (@media (width < 72.5em));
@custom-variant maker-two-line-appointments (@media (width < 47.5em));

/* The height that a dock along the bottom needs. A larger font makes the dock taller. layout_for has
   the same 500px, so the calendar always wraps where the game's controls are docked. */
@custom-variant tall (@media (height >= 500px) and (height >= 30em));
@custom-variant docked { @variant tablet-px { @variant tall { @slot; } } }
@custom-variant phone-docked { @variant phone { @variant tall { @slot; } } }
@custom-variant maker-docked { @variant maker-two-columns { @variant tall { @slot; } } }

:root {
  --font-heading: "Iowan Old Style", "Palatino Linotype", Palatino, Georgia, "Liberation Serif", serif;

  --ink: #25213b;
  --faded-ink: #675f6e;
  --paper: #f6eedc;
  --sheet: #fffcf4;
  --rule: #d9ccb0;
  --red: #c2362b;
  --alarm: #ff8a7a;
  --green: #22753f;
  --gold: #ffd479;
  --starlight: #fdf6e6;
}

[data-season=winter] {
  --sky-top: #111737;
  --sky-middle: #243168;
  --sky-low: #7384c0;
  --far-hills: #44528f;
  --near-hills: #2b3568;
  --leaves: #a9b8e2;
}

[data-season=spring] {
  --sky-top: #0b2235;
  --sky-middle: #144c60;
  --sky-low: #6db5a2;
  --far-hills: #2b6d68;
  --near-hills: #17484b;
  --leaves: #d99bb4;
}

[data-season=summer] {
  --sky-top: #1b1542;
  --sky-middle: #4a2a6e;
  --sky-low: #e8896c;
  --far-hills: #77406f;
  --near-hills: #412654;
  --leaves: #4f8a68;
}

[data-season=autumn] {
  --sky-top: #22122b;
  --sky-middle: #52233c;
  --sky-low: #d0803f;
  --far-hills: #743a38;
  --near-hills: #42212c;
  --leaves: #d98a35;
}

body { color: var(--ink); background: var(--paper); }

h1, h2, h3 { font-family: var(--font-heading); letter-spacing: 0; }
h3 { margin: 0 0 0.5rem; font-size: 1.2rem; font-weight: 700; }
h3 small { color: var(--faded-ink); font-size: 0.95rem; font-style: italic; font-weight: 400; }

/* With the look's `ghost small`, this makes the desk's lesser buttons. */
.outlined { border: 1px solid var(--rule); color: var(--ink); }
