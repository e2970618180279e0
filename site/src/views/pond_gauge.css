.pond { font-size: 12px; }
.level { font-size: 15px; color: var(--water); white-space: nowrap; }
.outlook { min-height: 2.7em; line-height: 1.35; color: var(--muted-foreground); }
.low .level, .low .outlook { color: var(--cold); }

.tank { position: relative; flex: 1; min-height: 80px; overflow: hidden; border: 1px solid var(--rule); border-radius: 3px 3px 10px 10px; background: var(--night); }
.tank svg { position: absolute; inset: 0; width: 100%; height: 100%; fill: var(--water); opacity: 0.16; }
.tank small { position: absolute; top: 3px; right: 6px; color: #d5e6f5; }
.water { position: absolute; inset: auto 0 0; background: linear-gradient(#256aa3, #143a61); box-shadow: inset 0 2px var(--water); }

.ledger div { display: flex; justify-content: space-between; }
.ledger dt { color: var(--muted-foreground); }
.total { margin-top: 3px; padding-top: 3px; border-top: 1px solid var(--rule); font-weight: 600; }
