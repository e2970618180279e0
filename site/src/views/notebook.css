.notebook { gap: 0; padding-top: 2px; }
.notebook :global([role="tablist"]) { flex: none; flex-wrap: wrap; margin: 0; }
.notebook :global([role="tab"]) { font: 600 14px var(--font-heading); }
.notebook :global([role="tabpanel"]) { flex: auto; margin: 0; padding: 0; }

/* Here the panel is at its narrowest, so the tabs close up to stay on one line. */
@media (1240px <= width < 1400px) { .notebook :global([role="tablist"]) { column-gap: 10px; } }

.lesson {
  display: grid;
  grid-template-columns: 1fr auto;
  gap: 1px 6px;
  width: 100%;
  padding: 5px 2px;
  border-bottom: 1px solid var(--faint-rule);
  border-radius: 0;
  font-size: 12px;
  line-height: 1.35;
  text-align: start;
  white-space: normal;
}
.lesson:hover { background: var(--hovered); }
.lesson b { color: var(--lantern); }
.lesson span { grid-column: span 2; }
