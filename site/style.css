@import "stet/look";

@palette { color: #c2362b; gray: warm }

/* Each view's own styles are in the .css file beside it. A query that makes room for words is in
   em, so that it follows the player's font. One that sizes the words is in px, so that a larger
   font never makes them smaller. */
:root {
  --font-heading: "Iowan Old Style", "Palatino Linotype", Palatino, Georgia, "Liberation Serif", serif;

  --ink: #25213b;
  --faded-ink: #675f6e;
  --paper: #f6eedc;
  --sheet: #fffcf4;
  --rule: #d9ccb0;
  --red: #c2362b;
  --alarm: #ff8a7a;
  --green: #22753f;
  --gold: #ffd479;
  --starlight: #fdf6e6;
}

[data-season=winter] {
  --sky-top: #111737;
  --sky-middle: #243168;
  --sky-low: #7384c0;
  --far-hills: #44528f;
  --near-hills: #2b3568;
  --leaves: #a9b8e2;
}

[data-season=spring] {
  --sky-top: #0b2235;
  --sky-middle: #144c60;
  --sky-low: #6db5a2;
  --far-hills: #2b6d68;
  --near-hills: #17484b;
  --leaves: #d99bb4;
}

[data-season=summer] {
  --sky-top: #1b1542;
  --sky-middle: #4a2a6e;
  --sky-low: #e8896c;
  --far-hills: #77406f;
  --near-hills: #412654;
  --leaves: #4f8a68;
}

[data-season=autumn] {
  --sky-top: #22122b;
  --sky-middle: #52233c;
  --sky-low: #d0803f;
  --far-hills: #743a38;
  --near-hills: #42212c;
  --leaves: #d98a35;
}

body { color: var(--ink); background: var(--paper); }

h1, h2, h3 { font-family: var(--font-heading); letter-spacing: 0; }
h3 { margin: 0 0 0.5rem; font-size: 1.2rem; font-weight: 700; }
h3 small { color: var(--faded-ink); font-size: 0.95rem; font-style: italic; font-weight: 400; }
