path { fill: none; }
text { fill: var(--foreground); text-anchor: middle; }

.grid { stroke: var(--border); shape-rendering: crispEdges; }
.weight-tick, .time-tick, .lane-name { fill: var(--muted-foreground); font-size: 11px; }
.weight-tick, .lane-name { text-anchor: end; }

.readings { stroke: var(--foreground); stroke-width: 1.25; stroke-linejoin: round; }
.plateau { stroke: var(--scanned); stroke-opacity: 0.3; stroke-width: 7; }
.under-plateau { fill: var(--scanned); fill-opacity: 0.06; }

.scan rect { fill: var(--card); stroke: var(--scanned); }
.barcode { stroke: var(--scanned); }
.scan-link { stroke: var(--scanned); stroke-opacity: 0.5; stroke-dasharray: 2 3; }
.unbagged { --scanned: var(--muted-foreground); }
.unbagged rect { stroke-dasharray: 2 2; }
.unbagged text { fill: var(--muted-foreground); font-style: italic; }

.step rect { fill: var(--tint); fill-opacity: 0.18; stroke: var(--tint); stroke-opacity: 0.6; }
.step text { fill: var(--tint); font-weight: 650; stroke: var(--card); stroke-width: 4; stroke-linejoin: round; paint-order: stroke; }

.alarm { cursor: zoom-in; }
.alarm path { stroke: var(--tint); stroke-width: 1.5; }
.alarm circle { fill: var(--tint); }
.alarm text { fill: var(--card); font-weight: 700; }
.repeat { opacity: 0.45; }

.readout { pointer-events: none; }
.readout path { stroke: var(--muted-foreground); }
.readout circle, .readout rect { fill: var(--foreground); }
.readout text { fill: var(--card); }

.wait rect { fill: var(--tint); fill-opacity: 0.13; }
.wait path { stroke: var(--tint); stroke-dasharray: 4 3; }
.wait text { fill: var(--tint); font-weight: 650; }
