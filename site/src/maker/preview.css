svg { display: block; width: 100%; max-width: 84rem; margin-inline: auto; }
svg:only-child { width: 95%; margin-top: 0.5rem; }

/* In a game these are faint, to tell them from catches. */
svg :global(.hand .expected) { opacity: 1; }
