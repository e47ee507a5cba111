.hint { display: flex; flex-wrap: wrap; align-items: center; gap: 0 0.5rem; margin-top: 0.4rem; }

button { border: 1px solid var(--rule); color: var(--ink); }
p { margin: 0; font-size: 0.9rem; }

b {
  display: inline-block;
  min-width: 1.5rem;
  border: 1px solid var(--ink);
  border-radius: 0.35rem;
  background: var(--sheet);
  text-align: center;
}

@media (width < 640px) {
  .hint { flex-flow: row-reverse nowrap; margin: 0; }
  p { white-space: nowrap; }
  b { min-width: 1.1rem; }
}
