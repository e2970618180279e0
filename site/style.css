@import "stet/look";

@palette { color: #7cc4f2; gray: cool; buttons: ink }

:root {
  --font-size: 13px;
  --spacing: 3.5px;
  --radius: 6px;
  --font-heading: "Iowan Old Style", Palatino, Georgia, serif;
  --night: #0a0f1a;
  --panel: #111827;
  --rule: #232d42;
  --faint-rule: #1b2437;
  --cold: #ff6b81;
  --water: #6cc6ff;
  --silent: #c3b1f5;
  --aloft: #e9a178;
  --lantern: #fff0cf;
  --hovered: #172136;
  --chosen: #22324f;
  --muted-foreground: light-dark(#4b566b, #97a3ba);
  --hatching: repeating-linear-gradient(135deg, #8d7cc9 0 2px, #2f2a52 2px 5px);

  /* Between panels. */
  --gutter: 8px;

  /* The timeline's parts. It has its padding only where it sticks to the top of the window. */
  --sky-height: 44px;
  --hours-height: 16px;
  --timeline-padding: 4px;
  --below-timeline: calc(var(--sky-height) + var(--hours-height) + 2 * var(--timeline-padding) + var(--gutter));
}

html, body { background: var(--night); font-variant-numeric: tabular-nums; }

/* Here the timeline covers the top of the window, so what's scrolled to has to stop below it. A
   browser moving the focus heeds only the page's padding. That's left off at other times, since
   scrolling to the timeline, which lies inside it, would then move the page. */
@media (width < 1240px) {
  html { --timeline-margin: var(--below-timeline); }
  html:has(.panel :focus-visible) { --timeline-margin: 0px; scroll-padding-top: var(--below-timeline); }
}

/* Each condition has one color for text and outlines, and a quieter one for areas. */
.is-danger { --tone: var(--cold); --tone-fill: #ee4d68; }
.is-near { --tone: #f2c063; --tone-fill: #a8803a; }
.is-unknown { --tone: var(--silent); --tone-fill: #7565ad; }
.is-safe { --tone: #7fd6a4; --tone-fill: #23493f; }

.panel {
  display: flex;
  flex-direction: column;
  gap: 6px;
  min-width: 0;
  min-height: 0;
  padding: 8px 10px;
  overflow: hidden;
  border: 1px solid var(--rule);
  border-radius: 8px;
  background: var(--panel);
}

.panel > header { display: flex; align-items: baseline; justify-content: space-between; gap: 8px; }
.panel h2 { margin: 0; font: 600 15px/1.3 var(--font-heading); white-space: nowrap; }
.panel :is(p, dl, dd, ol, ul) { margin: 0; padding: 0; list-style: none; }
.panel small { font-size: 11px; color: var(--muted-foreground); }

.panel .nothing-yet { max-width: 22em; margin: auto; padding: 12px 0; text-align: center; color: var(--muted-foreground); }

.toned { color: var(--tone); }
.scrolls { min-height: 0; overflow-y: auto; scrollbar-width: thin; scrollbar-color: #3a4763 transparent; }
