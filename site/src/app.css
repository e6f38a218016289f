.masthead { padding-top: 1.1rem; background: var(--awning); color: #fdf8ec; }
.masthead h1 { color: inherit; font-size: clamp(1.25rem, 4vw, 1.9rem); overflow-wrap: anywhere; }
.masthead hgroup p {
  color: #e6cfa5;
  font-size: 0.75rem;
  font-weight: 650;
  letter-spacing: 0.1em;
  text-transform: uppercase;
}

main { padding-block: 1.5rem 4rem; }
