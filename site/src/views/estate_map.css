.map { --motion: paused; gap: 0; padding: 0; }
@media (prefers-reduced-motion: no-preference) { .moving { --motion: running; } }
.map > :global(div:not(.floating-panel)) { flex: 1; min-height: 0; }
svg { clip-path: inset(2px) view-box; }

/* For the keyboard the map doesn't glide, so that the page scrolls to where the block ends up. */
.map:has(.plot:focus-visible) :global(.zoomable-picture) { transition: none; }

/* The zoom buttons move to a corner that has no block in it. */
.map > :global(div div:has(> button)) { inset: 6px 6px auto auto; flex-direction: column; gap: 2px; }
.map > :global(div button) { width: 24px; height: 24px; min-width: 0; min-height: 0; padding: 4px; }

text { fill: white; font-size: 15px; text-anchor: middle; paint-order: stroke; stroke: #07101ecc; stroke-width: 3px; stroke-linejoin: round; }
.degrees { font-size: 18px; font-weight: 700; }

.pond-bed { fill: #5d5a55; stroke: #2b3340; }
.pond-water { fill: #134a82; stroke: #cfeaff; vector-effect: non-scaling-stroke; }

.plot { cursor: pointer; stroke-linejoin: round; }
.plot:not(:focus-visible) { outline: none; }
.ground { fill: var(--tone-fill); fill-opacity: 0.78; }
.is-safe .ground { fill-opacity: 0.3; }
.rows { fill: url(#vines); stroke: var(--tone); stroke-width: 1.4; }
.is-unknown .rows, .was-silent .rows { fill: url(#silence); }
.plot:hover .rows { stroke: white; }
.plot.chosen .rows { stroke: white; stroke-width: 4; }

/* The tip lies over a neighboring block, which can still be pointed at. */
.map :global(.floating-panel) { pointer-events: none; }

.machine { fill: #141c2b; stroke: #b6c2d6; }
.machine-running { fill: white; stroke: #0b2a4a; }
.machine-running .blades { animation: spin 0.7s linear infinite var(--motion); }
.reach { fill: #bfe6ff33; stroke: #e3f3ff; stroke-dasharray: 2 4; animation: spray 0.4s linear infinite var(--motion); }
.strike { stroke: white; stroke-width: 2.5; stroke-linecap: round; }
@keyframes spin { to { rotate: 180deg; } }
@keyframes spray { to { stroke-dashoffset: -6; } }

.pin { pointer-events: none; }
.trail { fill: none; stroke: var(--lantern); stroke-width: 2; stroke-linecap: round; stroke-dasharray: 0.1 5.5; }
.pin circle { fill: var(--lantern); stroke: var(--night); stroke-width: 1.5; }
.pin text { fill: var(--night); stroke: none; font-weight: 700; }

footer { display: flex; flex-wrap: wrap; justify-content: space-between; gap: 0 10px; padding: 5px 10px; }

/* The switch has a line of its own, so that nothing moves when the words beside it come and go. */
.mode { display: flex; align-items: center; gap: 8px; width: 100%; margin-bottom: 2px; white-space: nowrap; }
.mode .segmented { flex: none; padding: 1px; }
.mode button { height: 24px; min-height: 0; padding: 0 7px; font-size: 12px; }

footer i { display: inline-block; margin: 0 5px; vertical-align: middle; }
.ramp { width: 56px; height: 8px; border-radius: 2px; background: linear-gradient(90deg, #162124, #17284e 25%, #203d79 25%, #3660a3, #6391ce, #acd0f8); }
.trail-key { width: 18px; border-top: 2px dotted var(--lantern); }
.dashes { width: 18px; border-top: 2px dashed #bfe6ff; }
