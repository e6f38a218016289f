form { display: flex; flex-flow: row wrap; align-items: end; gap: 0.75rem; max-width: none; }
label { flex: 1 1 8.5rem; min-width: 0; margin: 0; }
.note { flex: 3 1 10rem; }
input, select { width: 100%; min-width: 0; }
p { flex-basis: 100%; }
button { align-self: end; }
