.household-row { display: flex; flex: 1; align-items: center; gap: 0.5rem; min-width: 0; }
.household-row::before { content: ""; flex: none; width: 14px; height: 14px; border-radius: 50%; background: var(--household); }
.household-row :global(input) { flex: 1; width: 0; }

.fixed { display: grid; gap: 0.5rem; margin: 0; padding: 0; list-style: none; }

.adder { display: grid; grid-template-columns: minmax(0, 1fr) auto; gap: 0.5rem; }
