.events { outline: none; }
li { display: flex; align-items: baseline; gap: 8px; margin: 0; padding: 3px 0; border-top: 1px solid var(--faint-rule); font-size: 12px; line-height: 1.35; }
button { flex: none; width: auto; font-size: 11px; color: var(--muted-foreground); text-decoration: underline dotted; }
button:hover { color: white; }
b { font-weight: 600; }

.kind-radio { color: #e4dcc8; }
.kind-equipment { color: var(--water); }
.kind-fault, .kind-dry_pond { color: var(--cold); }
.kind-sensor { color: var(--silent); }
