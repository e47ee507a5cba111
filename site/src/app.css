.app { min-height: 100dvh; background: var(--paper); }

main { position: relative; }

/* The month's name hangs in the sky, where only the very highest throws reach it. */
.billing {
  position: absolute;
  inset: 0 0 auto;
  text-align: center;
  color: var(--starlight);
  pointer-events: none;
}

.billing h2 { margin: 0; font-size: 2.4rem; line-height: 1.15; color: inherit; }
.billing p { margin: 0; font: italic 1.05rem var(--font-heading); color: inherit; }

.desk {
  display: grid;
  grid-template-columns: minmax(0, 1.05fr) minmax(0, 1fr) minmax(0, 1.1fr);
  gap: 1.25rem 2rem;
  align-items: start;
  max-width: 84rem;
  margin-inline: auto;
  padding: 0.75rem 2.5rem 2rem;
}
