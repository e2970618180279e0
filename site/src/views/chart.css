.chart { display: flex; flex: 1; flex-direction: column; gap: 0; margin: 0; }
.plot-area, .time-axis { position: relative; margin-left: 34px; }

/* --smallest-chart in inspector.css allows for this height, and for the axis's and the key's. */
.plot-area { flex: 1; min-height: 130px; background: #0d1320; }
svg { position: absolute; inset: 0; width: 100%; height: 100%; }
.plot-area path { fill: none; stroke: currentColor; stroke-linejoin: round; vector-effect: non-scaling-stroke; }

.gridline { color: var(--rule); }
.limit { color: var(--cold); stroke-dasharray: 5 3; }
.aloft { color: var(--aloft); }
.open { color: #6f8fc9; stroke-width: 1.3; }
.buds { color: white; stroke-width: 2; }
.running { color: var(--water); }
.down { color: var(--cold); }
.band { fill: var(--tone); opacity: 0.1; }
.band.chosen { opacity: 0.24; }

.degree { position: absolute; right: calc(100% + 4px); translate: 0 -50%; }
span.limit { position: absolute; left: 4px; font-size: 11px; }

.time-axis { height: 23px; }
.time-axis svg { top: 1px; height: 5px; }
.time-axis path { fill: currentColor; }
.time-axis small { position: absolute; top: 7px; translate: -50%; }

figcaption { display: flex; flex-wrap: wrap; gap: 0 10px; margin: 0 0 0 34px; }
figcaption i { display: inline-block; width: 11px; height: 2px; margin-right: 4px; vertical-align: middle; background: currentColor; }
figcaption :is(.running, .down) { height: 5px; }
