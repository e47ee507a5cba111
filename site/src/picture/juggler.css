path { stroke-linecap: round; stroke-linejoin: round; }
.leg, .far-leg, .arm, .tire, .cords { fill: none; }

.leg { stroke: var(--gold); stroke-width: 4.2; }
.far-leg { stroke: #c79a3f; stroke-width: 4.2; }
.tire { stroke: var(--starlight); stroke-width: 2.6; }
.spokes { stroke: var(--starlight); stroke-width: 0.7; }
.fork { stroke: var(--starlight); stroke-width: 2; }
.arm { stroke: var(--starlight); stroke-width: 3.6; }
.shirt { fill: var(--starlight); }
.stripes { stroke: #e8443a; stroke-width: 2.6; stroke-linecap: butt; }
.skin { fill: #f3bf97; }
.hair { fill: #b5532a; }
.eye { fill: var(--ink); }
.nose { fill: #e8443a; }

.drum { fill: var(--red); }
.cords { stroke: var(--starlight); stroke-width: 1.3; }
.rims { stroke: #e0ac45; stroke-width: 4; }
