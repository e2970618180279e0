.blocks { padding: 0; font-size: 12px; }
.blocks > :global(div) { flex: 1; border: 0; background: none; }
.blocks :global(table) { height: 100%; font-size: inherit; }
.blocks :global(tr) { --row-background: var(--panel); cursor: pointer; }
.blocks :global(tbody tr:hover) { --row-background: var(--hovered); }
.blocks :global(tbody tr.chosen) { --row-background: var(--chosen); }
.blocks :global(:is(th, td)) { height: 24px; padding: 0 5px; border-color: var(--faint-rule); white-space: nowrap; }
.blocks :global(thead th) { height: 28px; font-size: 11px; background: var(--panel); }
.blocks :global(th:not([aria-sort$=ending]) button svg) { display: none; }
.blocks :global(.night) { width: 100%; min-width: 130px; }
.blocks :global(.time) { min-width: 48px; }

.name { display: block; font-size: inherit; white-space: nowrap; }
.name b { display: inline-block; width: 20px; padding-left: 3px; font-size: 11px; color: var(--tone); }

.margin { display: inline-block; width: 44px; padding: 0 5px; border-radius: 4px; font-weight: 600; color: var(--tone); }
:global(.is-danger) .margin { background: var(--tone); color: var(--night); }

.inversion, .machine { display: inline-flex; align-items: center; gap: 4px; vertical-align: middle; }
.bar { width: 22px; height: 5px; border-radius: 2px; background: var(--rule); }
.bar i { display: block; height: 100%; border-radius: inherit; background: var(--aloft); }
.weak { color: var(--cold); }

.machine { color: var(--muted-foreground); }
.machine-running { color: var(--water); }
.machine-failed, .machine-dry { color: var(--cold); font-weight: 600; }
