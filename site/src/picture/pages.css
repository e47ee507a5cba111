text { text-anchor: middle; fill: var(--ink); }

.sheet { fill: var(--sheet); stroke: var(--rule); }
.band { fill: #4b4a6b; }
.weekend .band { fill: var(--red); }
.weekday { fill: white; font-size: 9.5px; font-weight: 700; text-transform: uppercase; }
.date { font: 700 15px var(--font-heading); }
.today .sheet { fill: #ffeab5; stroke: #b98f35; }
.trouble .sheet { fill: #ffdcd4; stroke: var(--red); }
.note { fill: var(--red); font-size: 10.5px; font-weight: 700; }
.expected { opacity: 0.5; }

.label { fill: #f6dfa4; stroke: #b98f35; stroke-width: 1.2; stroke-linejoin: round; }
.occasion { font: italic 13px var(--font-heading); }
