.invoice { max-width: 40rem; break-inside: avoid; }
