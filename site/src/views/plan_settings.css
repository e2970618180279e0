.settings { display: grid; grid-template-columns: minmax(0, 4fr) minmax(0, 3fr) minmax(0, 3fr); align-items: end; gap: 8px; padding: 0 2px; }
label { gap: 2px; margin: 0; font-size: 11px; font-weight: 400; line-height: 1.2; color: var(--muted-foreground); }
input, select { width: 100%; min-width: 0; color: var(--foreground); }
.refusal { color: var(--cold); }
