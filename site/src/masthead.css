.masthead { padding-top: 1.1rem; background: var(--awning); color: #fdf8ec; }
.masthead h1 { color: inherit; font-size: clamp(1.25rem, 4vw, 1.9rem); overflow-wrap: anywhere; }
.masthead hgroup p {
  color: #e6cfa5;
  font-size: 0.75rem;
  font-weight: 650;
  letter-spacing: 0.1em;
  text-transform: uppercase;
}

.top { display: flex; align-items: center; gap: 0.25rem; padding-bottom: 0.9rem; }
hgroup { flex: 1; min-width: 0; }

.tool { border: none; background: none; box-shadow: none; color: inherit; }
.tool:hover:enabled { background: #fff2; }
.tool:focus-visible { outline-color: #fdf8ec; }
