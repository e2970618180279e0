.plan { display: grid; grid-template-columns: minmax(0, 1fr); align-content: start; gap: 6px; padding-top: 6px; overflow-anchor: none; font-size: 12px; line-height: 1.35; }
.plan .so-far { padding: 0 2px; color: var(--lantern); }

.plan .budget { display: flex; flex-wrap: wrap; justify-content: space-between; gap: 0 6px; padding: 0 2px; }
.budget div { display: block; flex: 1 1 min-content; max-width: max-content; }
.budget dt { font-size: 11px; color: var(--muted-foreground); }
.budget dd { font-weight: 600; color: var(--water); }
.budget dd span { display: inline-block; white-space: nowrap; }
.budget .short :is(dt, dd) { color: var(--cold); }

li { margin: 0; border-top: 1px solid var(--faint-rule); }
.plan-line {
  display: grid;
  grid-template-columns: auto 1fr;
  gap: 0 6px;
  width: 100%;
  padding: 3px 2px;
  border-radius: 0;
  font-size: inherit;
  line-height: inherit;
  text-align: start;
  white-space: normal;
}
.plan-line:hover { background: var(--hovered); }
.plan-line[aria-pressed="true"] { background: var(--chosen); }
.plan-line b { color: var(--lantern); }
.gets { font-weight: 600; text-align: end; }
.gets-sprinklers, .thirst { color: var(--water); }
.gets-candles { color: var(--aloft); }
.facts { display: flex; flex-wrap: wrap; grid-column: span 2; align-items: baseline; gap: 0 10px; }
.facts strong { color: var(--cold); }

.nothing-needed { padding: 0 2px; color: var(--muted-foreground); }
h3 { margin: 0; font-size: inherit; color: var(--foreground); }
