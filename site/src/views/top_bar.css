.top-bar { display: flex; flex-wrap: wrap; align-items: center; gap: 8px 20px; padding: 0 4px; }
hgroup { display: grid; gap: 0; }
h1 { font: 600 21px/1.2 var(--font-heading); margin: 0; }
hgroup p { margin: 0; font-size: 12px; color: var(--muted-foreground); }

.clock { display: flex; align-items: center; gap: 10px; }
.clock time { font-size: 34px; font-weight: 600; line-height: 1; }
.clock small { width: 56px; line-height: 1.25; font-size: 11px; color: var(--muted-foreground); }

.transport { display: flex; flex-wrap: wrap; align-items: center; gap: 4px; }
.play { width: 84px; }

.census { display: flex; gap: 16px; margin: 0 0 0 auto; }
.census div { display: flex; flex-direction: column-reverse; padding-left: 8px; border-left: 3px solid var(--tone); }
.census dd { margin: 0; font-size: 21px; font-weight: 600; line-height: 1.1; color: var(--tone); }
.census dt { font-size: 11px; color: var(--muted-foreground); white-space: nowrap; }
.census .zero dd { color: var(--muted-foreground); font-weight: 400; }

@media (width < 700px) {
  .top-bar { justify-content: space-between; gap: 8px 0; padding: 0; }
  .clock { gap: 6px; }
  .transport { width: 100%; justify-content: center; }
  .census { flex: 1; justify-content: space-between; }
}
