.help { width: min(34rem, 100vw - 2rem); background: var(--sheet); color: var(--ink); }

h2 { margin: 0; font-size: 1.7rem; }
.help p, ul, dl { margin: 0.8rem 0; color: inherit; line-height: 1.45; }
ul { display: grid; gap: 0.4rem; padding: 0; list-style: none; }
li { display: flex; align-items: center; gap: 0.7rem; margin: 0; }

dl { display: grid; grid-template-columns: auto 1fr; gap: 0.3rem 1rem; font-size: 0.88rem; }
dt, dd { margin: 0; }

/* The button has the focus, so a small window would otherwise open at the end of the help. */
.done { position: sticky; bottom: -1.5rem; margin-bottom: -1.5rem; padding-block: 0.6rem 1.5rem; border-top: 1px solid var(--rule); background: var(--sheet); }

/* A phone with no mouse probably has no keys either. */
@variant phone-px {
  @media (hover: none) {
    dl { display: none; }
  }
}
