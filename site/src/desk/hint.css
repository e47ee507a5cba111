.hint { display: flex; flex-wrap: wrap; align-items: center; gap: 0 0.5rem; }

p { margin: 0; font-size: 0.9rem; }

b {
  display: inline-block;
  min-width: 1.5rem;
  border: 1px solid var(--ink);
  border-radius: 0.35rem;
  background: var(--sheet);
  text-align: center;
}

@variant tablet {
  .hint { flex-wrap: nowrap; }
  p { white-space: nowrap; }
  b { min-width: 1.1rem; }
}

@variant phone {
  .hint { flex-direction: row-reverse; }
}

@variant upright-phone {
  .hint { gap: 0.3rem; }
  p { word-spacing: -0.12rem; }
  b { min-width: 0.85rem; }
}

@variant tiny-phone {
  button { padding-inline: 0.4rem; }
  button :global(svg) { display: none; }
}

@variant upright-phone-px {
  p { font-size: 0.8rem; }
}
