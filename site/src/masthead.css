.masthead { padding-top: 1.1rem; background: var(--awning); color: #fdf8ec; }
.masthead h1 { color: inherit; font-size: clamp(1.25rem, 4vw, 1.9rem); overflow-wrap: anywhere; }
.masthead hgroup p {
  color: #e6cfa5;
  font-size: 0.75rem;
  font-weight: 650;
  letter-spacing: 0.1em;
  text-transform: uppercase;
}

.top { display: flex; align-items: center; gap: 0.25rem; padding-bottom: 0.9rem; }
hgroup { flex: 1; min-width: 0; }

.tool { border: none; background: none; box-shadow: none; color: inherit; }
.tool:hover:enabled { background: #fff2; }
.tool:focus-visible { outline-color: #fdf8ec; }

.masthead :global([role="tablist"]) { gap: 0; margin: 0; border: none; box-shadow: none; overflow-x: auto; }
.masthead :global([role="tab"]) {
  flex: none;
  height: auto;
  margin: 0;
  padding: 0.6rem clamp(0.45rem, 1.6vw, 1.2rem);
  border: none;
  border-radius: 9px 9px 0 0;
  box-shadow: none;
  color: #fdf8ec;
  font-size: clamp(0.82rem, 2.5vw, 1rem);
}
.masthead :global([role="tab"]:hover) { background: #fff2; }
.masthead :global([role="tab"][aria-selected="true"]) { background: var(--paper); color: var(--foreground); }
.masthead :global([role="tab"]:last-child) { margin-inline-start: auto; }
@media (max-width: 27rem) {
  .masthead :global([role="tab"]) { flex: auto; padding-inline: 0.2rem; }
}

@media print {
  .masthead { padding: 0; background: none; color: black; }
  .masthead :global([role="tablist"]), .masthead hgroup p, .tool { display: none; }
  .top { padding: 0; }
}
