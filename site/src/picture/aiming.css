path { fill: none; stroke: var(--gold); stroke-width: 4; stroke-linecap: round; }
rect { fill: rgb(255 212 121 / 0.35); stroke: #b98f35; stroke-width: 2; }
circle { fill: var(--gold); }
text { fill: var(--ink); font-size: 17px; font-weight: 700; text-anchor: middle; }
