.inspector, .inspector > header { scroll-margin-top: var(--timeline-margin, 0px); }
h2 small { margin-left: 4px; font-family: var(--font-sans); font-weight: 400; }
.inspector > header { flex-wrap: wrap; align-items: center; min-height: 24px; }
.halves { display: grid; flex: 1; grid-template-columns: minmax(0, 6fr) minmax(0, 5fr); gap: 14px; min-height: 0; }
.record { display: flex; flex-direction: column; gap: 5px; }
.record .achievement { padding-top: 5px; border-top: 1px solid var(--rule); font-size: 12px; }

.picker { display: flex; gap: 4px; }
.picker button { padding: 2px 9px; border: 1px solid var(--tone); border-radius: 12px; font-size: 11px; white-space: nowrap; color: var(--tone); }
.picker button[aria-pressed="true"] { background: var(--tone); font-weight: 600; color: var(--night); }

/* The chart grows with the explanation beside it, but has to fit below the timeline and its name. */
@media (width < 1240px) {
  .record :global(.chart) {
    /* A header that has wrapped onto two lines, the gap below it, and the panel's padding and border
       at both ends. */
    --around-chart: calc(50px + 6px + 2 * 9px);

    /* The least plot and the time axis in chart.css, a key of two lines, and a little to spare. */
    --smallest-chart: calc(130px + 23px + 32px + 5px);

    max-height: max(var(--smallest-chart), 100dvh - var(--below-timeline) - var(--around-chart));
  }
}

@media (width < 640px) { .halves { grid-template-columns: minmax(0, 1fr); } }
