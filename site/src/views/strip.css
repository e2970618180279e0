.strip { position: relative; height: 16px; background: linear-gradient(90deg, var(--rule) 1px, transparent 0) 0 0 / 10% 100%; }

/* The worse a spell is, the taller it stands, so the bar can be read without its colors. */
.spell { position: absolute; top: 0; bottom: 0; background: var(--tone-fill); }
.spell.is-safe { top: 6px; bottom: 6px; background: #35705b; }
.spell.is-near { top: 4px; bottom: 4px; }
.spell.is-unknown { background: var(--hatching); }

button { position: absolute; z-index: 1; inset: -2px; width: auto; min-width: 6px; min-height: 0; padding: 0; border-radius: 3px; }
button:hover, button[aria-pressed="true"] { background: none; box-shadow: inset 0 0 0 1.5px white; }
