.picker { display: flex; flex-wrap: wrap; gap: 0.35rem; }
.picker button { max-width: 100%; height: auto; padding: 0.3rem 0.65rem 0.3rem 0.3rem; border-radius: 2rem; font-size: 0.85rem; white-space: normal; }
.picker [aria-pressed="true"] { border-color: var(--on-household); background: var(--household); color: var(--on-household); }

.running-total {
  position: sticky;
  bottom: 1rem;
  display: flex;
  align-items: center;
  justify-self: center;
  gap: 1rem;
  padding: 0.5rem 0.6rem 0.5rem 0.8rem;
  border-radius: 2rem;
  background: var(--awning);
  box-shadow: 0 6px 20px #0005;
  color: #fdf8ec;
}
.running-total button { border-radius: 2rem; }

.legend { max-width: 46rem; font-size: 0.85rem; }
