.crates { display: flex; flex-wrap: wrap; align-items: start; align-content: start; gap: 8px; }

.crate {
  display: grid;
  gap: 2px;
  padding: 5px;
  border: 2px solid var(--carton-edge);
  border-radius: 7px;
  background: var(--carton);
  box-shadow: 0 3px 0 var(--carton-edge);
  transition: background-color 0.4s;
}
.crate.pending { border-style: dashed; background: none; box-shadow: none; }

.cell {
  display: grid;
  place-items: center;
  box-sizing: border-box;
  width: 23px;
  height: 23px;
  overflow: hidden;
  border-radius: 5px;
  color: var(--on-household);
  font-size: 10px;
  font-weight: 650;
  line-height: 1;
  white-space: nowrap;
  cursor: default;
  transition: background-color 0.4s, opacity 0.2s;
}
.round .cell { border-radius: 50%; }

.share { background-color: var(--household); }
.offered {
  background-color: color-mix(in srgb, var(--household) 40%, transparent);
  color: var(--foreground);
}
.surplus { background: repeating-linear-gradient(135deg, #fffaf0 0 3px, #9a8a70 3px 5px); }
.open { border: 2px dashed var(--attention); color: var(--attention); font-size: 13px; }
.open::after { content: "?"; }
.missing { color: var(--loss); font-size: 18px; }
.missing::after { content: "×"; }
.faded { opacity: 0.3; }
.idle .open { border: 1px dashed var(--carton-edge); color: transparent; }

.bar { display: flex; width: 100%; gap: 1px; }
.bar .cell { flex-basis: 0; width: auto; min-width: 1px; height: 48px; border-radius: 2px; }
