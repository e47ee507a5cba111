text { text-anchor: middle; fill: var(--ink); }

.sheet { fill: var(--sheet); stroke: var(--rule); }
.band { fill: #4b4a6b; }
.weekend .band { fill: var(--red); }
.weekday { fill: white; font-size: 9.5px; font-weight: 700; text-transform: uppercase; }
.date { font: 700 15px var(--font-heading); }
.today .sheet { fill: #ffeab5; stroke: #b98f35; }
.trouble .sheet { fill: #ffdcd4; stroke: var(--red); }
.note { fill: var(--red); font-size: 10.5px; font-weight: 700; }
.expected { opacity: 0.5; }

.label { fill: #f6dfa4; stroke: #b98f35; stroke-width: 1.2; stroke-linejoin: round; }

.caption { display: flex; justify-content: center; color: var(--ink); font: italic 13px / 18px var(--font-heading); }
.at-start { justify-content: start; }
.at-end { justify-content: end; }

/* The padding is for italics, which lean out of their box. */
.occasion { min-width: 34px; overflow: hidden; padding-inline: 1px; text-align: center; text-overflow: ellipsis; white-space: pre; }

.stamp circle { stroke: var(--paper); stroke-width: 1.5; }
.stamp path { fill: none; stroke: white; stroke-width: 2.2; stroke-linecap: round; stroke-linejoin: round; }
[data-status=kept] .label { fill: #d5efc8; stroke: var(--green); }
[data-status=kept] .stamp { fill: var(--green); }
[data-status=missed] .label { fill: #ffdcd4; stroke: var(--red); }
[data-status=missed] .stamp { fill: var(--red); }
[data-status=cut_off] { opacity: 0.55; }

@media (prefers-reduced-motion: no-preference) {
  .stamp { animation: stamp 0.3s ease-in; }
}

@keyframes stamp { from { scale: 3; opacity: 0; } }
