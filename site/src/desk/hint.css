.hint { display: flex; flex-wrap: wrap; align-items: center; gap: 0 0.5rem; }

button { border: 1px solid var(--rule); color: var(--ink); }
p { margin: 0; font-size: 0.9rem; }

b {
  display: inline-block;
  min-width: 1.5rem;
  border: 1px solid var(--ink);
  border-radius: 0.35rem;
  background: var(--sheet);
  text-align: center;
}

@media (width < 1000px) {
  .hint { flex-wrap: nowrap; }
  p { white-space: nowrap; }
  b { min-width: 1.1rem; }
}

@media (width < 640px) {
  .hint { flex-direction: row-reverse; }
}

@media (width < 480px) {
  .hint { gap: 0.3rem; }
  p { font-size: 0.8rem; word-spacing: -0.12rem; }
  b { min-width: 0.85rem; }
}

@media (width < 360px) {
  button { padding-inline: 0.4rem; }
  button :global(svg) { display: none; }
}
