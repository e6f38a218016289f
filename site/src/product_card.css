.product { display: flex; flex-direction: column; gap: 0.9rem; padding: 1.1rem; }

header { display: grid; grid-template-columns: 1fr auto; align-items: start; gap: 0.1rem 0.5rem; margin: 0; }
.terms { grid-column: 1 / -1; font-size: 0.85rem; }

.outcome { display: flex; flex-wrap: wrap; align-items: center; justify-content: space-between; gap: 0.4rem; }
.outcome:empty { display: none; }
.without { flex: 1 1 8rem; color: var(--attention); font-size: 0.85rem; font-weight: 550; overflow-wrap: anywhere; }

footer { display: flex; flex-wrap: nowrap; align-items: baseline; justify-content: space-between; gap: 0.5rem; margin: auto 0 0; }
footer > * { font-size: 0.8rem; }
footer button { flex: none; }
