/* The stops close up in a short window, so that all ten fit. */
.route ol { display: flex; flex-direction: column; }
.route li { display: flex; flex: 0 1 30px; margin: 0; }
.stop {
  display: grid;
  grid-template-columns: 19px 64px 96px minmax(0, 1fr) minmax(72px, auto);
  align-items: center;
  gap: 6px;
  width: 100%;
  min-height: 20px;
  padding: 0 4px;
  border-radius: 4px;
  font-size: 12px;
  text-align: start;
  white-space: nowrap;
}
.stop:hover { background: var(--hovered); }
.stop[aria-pressed="true"] { background: var(--chosen); }
.rank { border-radius: 50%; background: var(--lantern); font-size: 11px; font-weight: 700; line-height: 19px; text-align: center; color: var(--night); }

.weight { display: flex; height: 9px; }
.measured { background: var(--cold); }
.assumed { background: var(--hatching); }
.evidence { text-align: end; }
.method { margin-top: auto; }
