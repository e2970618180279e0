.blocks { padding: 0; font-size: 12px; }
.blocks > :global(div) { flex: 1; border: 0; background: none; }
.blocks :global(table) { height: 100%; font-size: inherit; }
.blocks :global(tr) { --row-background: var(--panel); cursor: pointer; }
.blocks :global(tbody tr:hover) { --row-background: var(--hovered); }
.blocks :global(tbody tr.chosen) { --row-background: var(--chosen); }
.blocks :global(:is(th, td)) { height: 24px; padding: 0 5px; border-color: var(--faint-rule); white-space: nowrap; }
.blocks :global(thead th) { height: 28px; font-size: 11px; background: var(--panel); }
.blocks :global(th:not([aria-sort$=ending]) button svg) { display: none; }
.blocks :global(.night) { width: 100%; min-width: 100px; }
.blocks :global(.time) { min-width: 50px; }

.name { display: block; font-size: inherit; white-space: nowrap; }
.name b { display: inline-block; width: 20px; padding-left: 3px; font-size: 11px; color: var(--tone); }

.margin { display: inline-block; width: 44px; padding: 0 5px; border-radius: 4px; font-weight: 600; color: var(--tone); }
:global(.is-danger) .margin { background: var(--tone); color: var(--night); }

.inversion, .machine { display: inline-flex; align-items: center; gap: 4px; vertical-align: middle; }
.bar { width: 22px; height: 5px; border-radius: 2px; background: var(--rule); }
.bar i { display: block; height: 100%; border-radius: inherit; background: var(--aloft); }
.weak { color: var(--cold); }

/* The least widths keep the columns still while their figures change. */
strong { display: inline-block; min-width: 32px; }
.machine { min-width: 70px; color: var(--muted-foreground); }
.machine-running { color: var(--water); }
.machine-failed, .machine-dry { color: var(--cold); font-weight: 600; }

/* Where the table is short of room, the night's bar keeps its width. The inspector has these words too. */
@media (1200px <= width < 1400px), (width < 840px) {
  .name small, .bar { display: none; }
}

/* On a phone each row takes two lines, with the night and its totals on the second. */
@media (width < 700px) {
  .blocks :global(:is(table, thead, tbody)) { display: block; height: auto; }
  .blocks :global(:is(thead tr, tr[data-block])) {
    display: grid;
    grid-template-columns: 88px 42px 42px 54px 58px minmax(0, 1fr);
    border-bottom: 1px solid var(--rule);
  }
  .blocks :global(tr > :is(th, td)) { height: 24px; align-content: center; border: 0; box-shadow: none; }
  .blocks :global(tr > :nth-child(7)) { grid-column: span 3; }
  small { display: none; }
}

/* On a small phone, the equipment goes beside the night, and the totals take a third line. */
@media (width < 390px) {
  .blocks :global(:is(thead tr, tr[data-block])) { grid-template-columns: minmax(88px, 1fr) 42px 42px 54px 58px; }
  .blocks :global(tr > :nth-child(7)) { grid-column: span 4; }
  .blocks :global(tr > :nth-child(8)) { grid-column: span 3; }
}
