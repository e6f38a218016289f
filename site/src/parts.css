.household { display: inline-flex; align-items: center; gap: 0.45rem; vertical-align: middle; overflow-wrap: anywhere; }

.mark {
  display: grid;
  flex: none;
  place-items: center;
  width: 23px;
  height: 23px;
  border-radius: 50%;
  background: var(--household);
  color: var(--on-household);
  font: 650 10px / 1 var(--font-sans);
  white-space: nowrap;
}
.mark::before { content: attr(data-initials); }

header { display: flex; flex-wrap: wrap; align-items: center; justify-content: space-between; gap: 0.75rem 2rem; }
hgroup { flex: 1 1 22rem; max-width: 46rem; }
h2 { font-size: 1.6rem; }
hgroup > * { overflow-wrap: anywhere; }
