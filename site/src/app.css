.dashboard { --switch-line: 28px; display: flex; flex-direction: column; gap: var(--gutter); min-height: 100dvh; padding: 10px 12px; background: var(--night); }
.upper, .lower { display: grid; gap: var(--gutter); }

/* On a wide screen the two rows fill the window, and long lists scroll inside their panels. */
@media (width >= 1240px) {
  .dashboard { --map-width: max(400px, 31%); }
  .upper { min-height: calc(25vw + var(--switch-line)); grid-template-columns: var(--map-width) minmax(0, 1fr) max(132px, 9%); }
  .lower { flex: 1 0 270px; grid-template: minmax(0, 1fr) / var(--map-width) minmax(0, 1fr) 21%; contain: size; }
}

/* On a narrower one the page scrolls, so the scrubber stays at the top. */
@media (width < 1240px) {
  .dashboard :global(.timeline) { position: sticky; top: 0; z-index: 5; padding: var(--timeline-padding) 0; background: var(--night); }

  /* The map's switch is as tall at any width, so its line is added outside the ratio. */
  .dashboard :global(.map) { box-sizing: content-box; aspect-ratio: 600 / 508; padding-bottom: var(--switch-line); }
  .dashboard :global(.map footer) { margin-bottom: calc(-1 * var(--switch-line)); }
  .dashboard :global(.notebook) { height: 360px; }
  .dashboard :global(.notebook:has(.plan)) { height: auto; min-height: 360px; }
}

@media (700px <= width < 1240px) {
  .upper { grid-template-columns: minmax(0, 560px) minmax(180px, 1fr); grid-auto-flow: dense; }
  .lower { grid-template-columns: minmax(0, 6fr) minmax(0, 5fr); }
  .upper :global(.blocks) { grid-column: span 2; }
  .lower :global(.inspector) { grid-column: span 2; order: -1; }
}

@media (width < 700px) {
  .upper, .lower { display: contents; }
  .dashboard :global(:is(.route, .pond, .notebook)) { order: 1; }
}
