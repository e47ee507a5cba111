.masthead {
  display: grid;
  grid-template-columns: 1fr auto 1fr;
  align-items: center;
  gap: 0.25rem 1.25rem;
  padding: 0.5rem 1.25rem;
  background: var(--sky-top);
  color: var(--starlight);
}

h1 { margin: 0; color: var(--gold); font-size: 1.3rem; font-style: italic; white-space: nowrap; }

nav { display: flex; gap: 0.2rem; }

nav a {
  position: relative;
  padding: 0.35rem 0.6rem;
  border-radius: 0.5rem;
  color: inherit;
  font-size: 0.9rem;
  text-align: center;
  text-decoration: none;
}

nav a:hover { background: rgb(255 255 255 / 0.14); }
nav a[aria-current] { background: var(--starlight); color: var(--ink); font-weight: 700; }
.masthead :focus-visible { outline: 2px solid var(--gold); }

.medal {
  position: absolute;
  top: -0.3rem;
  right: -0.25rem;
  display: grid;
  place-items: center;
  width: 1rem;
  height: 1rem;
  border-radius: 50%;
  background: var(--sky-top);
  color: #8fdc6a;
}

.medal :global(svg) { width: 0.75rem; height: 0.75rem; stroke-width: 3.5; }
[data-medal=star] .medal :global(svg) { fill: var(--gold); stroke: var(--gold); stroke-width: 2; }

.tools { display: flex; justify-content: end; gap: 0.2rem; }

.tools .plain {
  display: flex;
  align-items: center;
  gap: 0.35rem;
  width: auto;
  padding: 0.35rem 0.6rem;
  border-radius: 0.5rem;
  color: inherit;
  font-size: 0.9rem;
  text-decoration: none;
  white-space: nowrap;
}

.tools .plain:hover { background: rgb(255 255 255 / 0.14); }
.tools .plain[aria-current] { background: var(--starlight); color: var(--ink); }

@variant masthead-icons {
  .tools :global(.words) { position: absolute; clip-path: inset(50%); width: 1px; overflow: hidden; }
}

/* The months take a row of their own, and so do the tools if they can't fit beside the name. */
@variant masthead-two-rows {
  .masthead { display: flex; flex-wrap: wrap; padding-inline: 12px; }
  .tools { margin-inline-start: auto; }
  nav { order: 1; width: 100%; gap: 0; }
  nav a { flex: 1; padding-inline: 0; }
}

@variant phone {
  .masthead { column-gap: 0; }
  .tools { gap: 0; }
  nav { display: grid; grid-template-columns: repeat(6, 1fr); }
  nav a { padding-block: 0.2rem; }
  .medal { top: 0; right: 0; }
}

@variant tiny-phone {
  .tools .plain { padding-inline: 0.45rem; }
}

@variant phone-px {
  h1 { font-size: 1.1rem; }
}

@variant tiny-phone-px {
  h1 { font-size: 1rem; }
}
