.guide { width: 740px; max-width: calc(100vw - 24px); background: var(--panel); }
header { display: flex; align-items: center; justify-content: space-between; }
.columns { --gap: 28px; --column-width: 200px; }
p { margin: 0 0 12px; }
h3 { margin: 0 0 6px; font-size: 13px; }
.limits { display: flex; justify-content: space-between; gap: 8px; margin: 0; }
.limits div { display: block; }
.limits dd { margin: 0; font-weight: 600; }
.about-map, .about-plan { margin-top: 16px; }
