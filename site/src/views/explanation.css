h3 { margin: 0 0 6px; font: 600 13px/1.3 var(--font-sans); }
li { margin: 0 0 5px; padding: 4px 8px; border-radius: 4px; font-size: 12px; line-height: 1.35; background: color-mix(in srgb, var(--tone) 12%, transparent); }
b { font-weight: 600; color: var(--tone); }

h4 { margin: 0; font: 600 12px/1.35 var(--font-sans); }
.explanation .draws { display: flex; flex-wrap: wrap; gap: 2px 16px; margin: 2px 0 6px; font-size: 12px; line-height: 1.35; }
.draws dt { color: var(--muted-foreground); }
