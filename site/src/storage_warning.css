/* It stays in view, since the change may be made at the foot of a long list. */
.warning-bar { position: sticky; top: 0; z-index: 10; background: var(--note-waiting); box-shadow: 0 2px 6px #0003; }
.unstored { padding-inline: clamp(0.9rem, 3vw, 1.5rem); background: none; }
strong { color: var(--loss); }
