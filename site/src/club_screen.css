.settings { display: grid; grid-template-columns: minmax(0, 1fr) 7rem; gap: 1rem; }
.settings > p { grid-column: 1 / -1; }
.rounding { max-width: 10rem; }
