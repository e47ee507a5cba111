.strip {
  overflow: clip;
  scroll-margin-bottom: var(--dock-height, 0);
  background: linear-gradient(var(--sky-top), var(--sky-middle) 46%, var(--sky-low) 70%);
}

/* On a wide window the picture stops growing, and the ground runs on past its edges. */
svg {
  display: block;
  width: 100%;
  max-width: clamp(1100px, (100dvh - 338px) * 2.87, 1900px);
  margin-inline: auto;
  overflow: visible;
  user-select: none;
  -webkit-user-select: none;
  touch-action: pan-y pinch-zoom;
}

.strip:only-child svg { width: 95%; }
svg :global(.page) { cursor: grab; }
