path { fill: none; stroke-linecap: round; }

.planned { stroke: var(--starlight); stroke-width: 1.3; opacity: 0.4; transition: d 0.2s, opacity 0.2s; }
.planned.selected { stroke: var(--gold); opacity: 0.75; }
.planned.faint { opacity: 0.14; }

.disc { cursor: grab; }
.disc line { stroke: var(--starlight); stroke-dasharray: 1 4; stroke-linecap: round; opacity: 0.4; }
.disc circle { fill: var(--sky-top); stroke: var(--starlight); stroke-width: 1.3; }
.disc text { fill: var(--starlight); font-size: 12.5px; font-weight: 700; text-anchor: middle; }
.disc.selected circle { stroke: var(--gold); stroke-width: 2; }
.disc.selected text { fill: var(--gold); }
.disc.thrown circle { fill: currentColor; stroke: none; }
.disc.thrown text { fill: var(--ink); }
.disc.unused circle { stroke: var(--alarm); stroke-width: 2; stroke-dasharray: 3.5 3.4; }
.disc.unused text { opacity: 0.35; }

@media (prefers-reduced-motion: reduce) {
  .planned { transition: none; }
}
