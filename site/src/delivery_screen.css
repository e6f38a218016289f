.delivery { display: flex; flex-direction: column; gap: 0.9rem; padding: 1.1rem; }
header { display: flex; align-items: start; justify-content: space-between; gap: 0.5rem; margin: 0; }

.entries { display: grid; grid-template-columns: repeat(2, minmax(0, 1fr)); gap: 0.75rem; }
.changed { color: var(--attention); font-weight: 600; }

.changes { display: grid; gap: 0.25rem; margin: 0; padding: 0; font-size: 0.9rem; }
.changes:empty { display: none; }
.changes li { display: flex; align-items: center; justify-content: space-between; gap: 1rem; }
.changes li > span { flex: none; }
