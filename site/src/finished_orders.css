.invoice { max-width: 40rem; break-inside: avoid; }
.finished :global(tr > :first-child), .finished :global(tr > :first-child button) { text-align: start; flex-direction: row; }
