@import "stet/look";

@palette { color: #c2362b; gray: warm }

/* Each view's own styles are in the .css file beside it. */
:root {
  --font-heading: "Iowan Old Style", "Palatino Linotype", Palatino, Georgia, "Liberation Serif", serif;

  --ink: #25213b;
  --faded-ink: #675f6e;
  --paper: #f6eedc;
  --sheet: #fffcf4;
  --rule: #d9ccb0;
  --red: #c2362b;
  --alarm: #ff8a7a;
  --green: #22753f;
  --gold: #ffd479;
  --starlight: #fdf6e6;

  --sky-top: #111737;
  --sky-middle: #243168;
  --sky-low: #56629f;
}

body { color: var(--ink); background: var(--paper); }

h1, h2, h3 { font-family: var(--font-heading); letter-spacing: 0; }
h3 { margin: 0 0 0.5rem; font-size: 1.2rem; font-weight: 700; }
h3 small { color: var(--faded-ink); font-size: 0.95rem; font-style: italic; font-weight: 400; }
