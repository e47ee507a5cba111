.trail, .behind, .ahead { fill: none; stroke-width: 2.4; stroke-linecap: round; }
.behind { stroke-width: 3; }
.ahead { stroke-dasharray: 0.1 6; }

.crash { fill: var(--gold); stroke: var(--red); stroke-width: 3; stroke-linejoin: round; }

@media (prefers-reduced-motion: no-preference) {
  .crash { animation: burst 0.45s cubic-bezier(0.2, 2.2, 0.5, 1); }
}

@keyframes burst { from { scale: 0.1; } }
