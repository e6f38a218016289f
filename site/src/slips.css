.balance { display: grid; grid-template-columns: repeat(3, minmax(0, 1fr)); gap: 1rem; margin: 0; text-align: center; }
.balance > :global(div) { position: relative; display: flex; flex-direction: column-reverse; justify-content: start; }
.balance :global(dt) { margin: 0; color: var(--muted-foreground); font-size: 0.85rem; font-weight: 400; }
.balance :global(dd), .balance > :global(div)::before { margin: 0; font: 700 clamp(1.1rem, 4vw, 2rem) / 1.3 var(--font-heading); overflow-wrap: anywhere; }
.balance > :global([data-sign])::before { content: attr(data-sign); position: absolute; top: 0; left: -0.5rem; translate: -50%; color: var(--muted-foreground); }

.slip { display: flex; flex-direction: column; gap: 0.7rem; padding: 1.1rem; font-size: 0.92rem; }
header { display: flex; align-items: center; justify-content: space-between; margin: 0; }
small { display: block; font-size: 0.78rem; }
.bottom { margin-top: auto; padding-top: 0.6rem; border-top: 1px dashed var(--carton-edge); }
.dated { margin-top: -0.5rem; font-size: 0.85rem; }
