.thing-icon { width: 2rem; height: 2rem; flex: none; }

.drawing { stroke: var(--ink); stroke-width: 1.3; stroke-linecap: round; stroke-linejoin: round; }
.line, .seam, .shine, .stripe, .dots, .handle, .handle-edge, .keys { fill: none; }
.seam { stroke: #fff3e0; stroke-dasharray: 1.2 2.2; }
.shine { stroke: #ffb4a8; stroke-width: 1.8; }
.stripe { stroke: #2f8a43; stroke-width: 2.2; }
.dots { stroke: white; stroke-width: 3; }
.handle { stroke: #f7dcae; stroke-width: 1.8; }
.handle-edge { stroke-width: 4; }
.keys { stroke-width: 2; stroke-linecap: butt; }
