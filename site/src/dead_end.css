.dead-end { min-height: 100dvh; padding-top: 12dvh; background: var(--paper); }
.reason { font-size: 1.05rem; }
