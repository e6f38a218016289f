.ask {
  display: grid;
  grid-template-columns: repeat(3, minmax(0, 1fr)) auto;
  align-items: end;
  gap: 0.5rem;
  padding: 0.7rem;
  border-radius: 8px;
  background: color-mix(in srgb, var(--household) 18%, transparent);
}

label { margin: 0; gap: 0.15rem; font-size: 0.8rem; }
input { width: 100%; min-width: 0; font-size: 1rem; }
.result { grid-column: 1 / -1; font-size: 0.85rem; overflow-wrap: anywhere; }
