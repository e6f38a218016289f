.product { display: flex; flex-direction: column; gap: 0.9rem; padding: 1.1rem; }

header { display: grid; grid-template-columns: 1fr auto; align-items: start; gap: 0.1rem 0.5rem; }
h3 { font-size: 1.25rem; overflow-wrap: anywhere; }
.terms { grid-column: 1 / -1; font-size: 0.85rem; }

.outcome { margin-top: auto; font-size: 0.9rem; }
.without { color: var(--attention); font-weight: 550; }

footer { display: flex; flex-wrap: wrap; align-items: center; gap: 0.25rem; margin: 0; }
