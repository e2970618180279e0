.sky {
  position: relative;
  height: var(--sky-height);
  border-radius: var(--radius);
  background: linear-gradient(90deg, #222a52, #111a30 12%, #111a30 76%, #2c2f5c 88%, #7a4f68 94%, #c98a58);
}
.sky:has(:focus-visible) { outline: 2px solid var(--ring); outline-offset: 2px; }
svg { position: absolute; inset: 0; width: 100%; height: 100%; }
.layer { fill: var(--tone-fill); }

.caption, .sunrise { position: absolute; font-size: 11px; }
.caption { left: 10px; bottom: 4px; color: var(--muted-foreground); }
.sunrise { top: 0; bottom: 0; padding: 7px 0 0 22px; border-left: 1px dashed #ffe2b8aa; color: #fff4e2; }
.tick { position: absolute; top: 0; width: 2px; height: 6px; background: var(--water); }
.tick.fault { height: 10px; background: var(--cold); }

.playhead { position: absolute; top: -3px; bottom: -3px; width: 2px; margin-left: -1px; background: white; }
.playhead::after {
  content: "";
  position: absolute;
  inset: 15px -4px;
  border-radius: 5px;
  background: white;
  box-shadow: 0 0 0 2px #0008;
}

/* The real slider lies unseen over the picture. Its thumb is thin so that it lines up at both ends. */
input { position: absolute; inset: 0; width: 100%; height: 100%; margin: 0; padding: 0; appearance: none; opacity: 0; cursor: ew-resize; }
input::-webkit-slider-thumb { appearance: none; width: 2px; height: var(--sky-height); border: 0; }
input::-moz-range-thumb { width: 2px; height: var(--sky-height); border: 0; }

.hours { position: relative; height: var(--hours-height); font-size: 11px; color: var(--muted-foreground); }
.hours span { position: absolute; top: 3px; translate: -50%; }
.hours span:first-child { translate: 0; }
.hours span:last-child { translate: -100%; }

@media (width < 1000px) { .sunrise { padding: 0; font-size: 0; } }
@media (width < 700px) { .hours span:nth-child(even) { display: none; } }
