.stars { stroke: var(--starlight); stroke-width: 1.4; stroke-linecap: round; opacity: 0.45; }
.stars.bright { stroke-width: 2.4; opacity: 0.7; }
.moon { fill: var(--starlight); opacity: 0.85; }

.far-hills { fill: var(--far-hills); }
.near-hills, .wall { fill: var(--near-hills); }
.leaves { fill: var(--leaves); }
.window { fill: var(--gold); }
.ground { fill: var(--paper); }

.firework { stroke-width: 3.5; stroke-linecap: round; stroke-dasharray: 0 16 1 9 3 8 6 7 30; opacity: 0; }

@media (prefers-reduced-motion: no-preference) {
  .firework { animation: firework 1.5s cubic-bezier(0.1, 0.7, 0.3, 1) 3; }
}

@keyframes firework {
  from { scale: 0.05; opacity: 1; }
  75% { opacity: 1; }
  to { scale: 1; translate: 0 10px; opacity: 0; }
}
