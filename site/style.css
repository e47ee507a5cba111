@import "stet/look";

@palette { color: #c2362b; gray: warm }

/* Each view's own styles are in the .css file beside it. */
:root {
  --font-heading: "Iowan Old Style", "Palatino Linotype", Palatino, Georgia, "Liberation Serif", serif;

  --ink: #25213b;
  --faded-ink: #675f6e;
  --paper: #f6eedc;
  --sheet: #fffcf4;
  --rule: #d9ccb0;
  --red: #c2362b;
  --green: #22753f;
  --gold: #ffd479;
  --starlight: #fdf6e6;

  --sky-top: #111737;
  --sky-middle: #243168;
  --sky-low: #56629f;
}

body { color: var(--ink); background: var(--paper); }
