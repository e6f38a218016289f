.checklist { display: flex; flex-direction: column; padding: 1.1rem; }
.checklist > * { margin: 0; }

.checklist > ul { margin-top: 0.6rem; padding: 0; border-top: 2px solid; list-style: none; }
li { margin: 0; border-bottom: 1px solid var(--border); }

.entry { display: flex; align-items: center; gap: 0.6rem; width: 100%; padding-block: 0.45rem; font-size: 1rem; font-weight: 400; }
.entry input { flex: none; margin: 0; }
.entry strong { flex: none; margin-inline-start: auto; font-variant-numeric: tabular-nums; }
.entry:has(:checked) { color: var(--muted-foreground); }

.remark { padding-block: 0.4rem; color: var(--attention); font-size: 0.85rem; overflow-wrap: anywhere; }
.dated { font-size: 0.85rem; }
