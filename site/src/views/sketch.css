.sketch { display: block; width: 100%; aspect-ratio: 5 / 4; border-radius: 8px; background: #c5d2d3; }
.sketch polyline { fill: none; stroke-width: 2.8; }
.sketch .belt { stroke: #2b3442; stroke-width: 5.6; }
.sketch .by-pattern { stroke: #fff6e3; stroke-dasharray: 4 3; }
.sketch .by-coin { stroke: #aab3bf; stroke-dasharray: 0 6; stroke-linecap: round; }
.sketch circle { fill: #1d2635; stroke: #e9ae3c; stroke-width: 2.4; }
.sketch .barrier { fill: #fffaf0; stroke: #1d2635; stroke-width: 1.6; }
