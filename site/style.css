@import "stet/look";

@palette { color: #2f6247; gray: warm }

:root {
  --font-size: 15px;
  --font-heading: "Iowan Old Style", Charter, "Bitstream Charter", Georgia, serif;
  --paper: light-dark(#f8f3e8, #100f0d);
  --awning: light-dark(#24493a, #1b3329);
  --carton: light-dark(#e6cfa5, #55452c);
  --carton-edge: light-dark(#b8955c, #86693c);
  --attention: light-dark(#a34a08, #f5ad63);
  --loss: light-dark(#a8231a, #ff9c92);
  --note: light-dark(#efe6d2, #2a261e);
  --note-waiting: light-dark(#fde6bd, #3d2a10);
  --note-all-clear: light-dark(#dcedd9, #1b3324);
  --on-household: #1f1a12;
}

/* A field that gets the focus is scrolled clear of the running total, and of the warning. */
html { scroll-padding-bottom: 8rem; }
html:has(.unstored) { scroll-padding-top: 9rem; }
html, body { background: var(--paper); }
p { margin: 0; }
h3 { margin: 0; font-size: 1.25rem; overflow-wrap: anywhere; }
h1, h2, h3 { font-family: var(--font-heading); }

.bounds { box-sizing: border-box; max-width: 76rem; margin-inline: auto; padding-inline: clamp(0.9rem, 3vw, 1.5rem); }
.screen { display: grid; grid-template-columns: minmax(0, 1fr); gap: 1.1rem; padding-block: 1.4rem 3rem; }
.two-columns { display: grid; grid-template-columns: minmax(0, 1fr); align-items: start; gap: 1rem; }
@media (min-width: 62rem) {
  .two-columns { grid-template-columns: minmax(0, 1fr) 23rem; }
  .two-columns > aside { position: sticky; top: 1rem; }
}
aside.card > button { width: 100%; }
.cards { display: grid; grid-template-columns: repeat(auto-fill, minmax(min(21rem, 100%), 1fr)); gap: 1rem; }

/* The households' colors. Neighbors in the list are far apart in hue. */
.color-0 { --household: #f58f76; }
.color-1 { --household: #7dbcea; }
.color-2 { --household: #f7cb3d; }
.color-3 { --household: #b79cec; }
.color-4 { --household: #6dc792; }
.color-5 { --household: #f59cc6; }
.color-6 { --household: #5ccbd0; }
.color-7 { --household: #f79d42; }
.color-8 { --household: #93a3f5; }
.color-9 { --household: #b2d355; }
.color-10 { --household: #dc88dd; }
.color-11 { --household: #a5b8bf; }

.notice {
  display: flex;
  flex-wrap: wrap;
  align-items: center;
  gap: 0.25rem 0.6rem;
  box-sizing: border-box;
  min-height: 3rem;
  padding: 0.4rem 0.9rem;
  border-radius: 10px;
  background: var(--note);
}
.notice p { flex: 1 1 14rem; overflow-wrap: anywhere; }
.notice.waiting { background: var(--note-waiting); }
.notice.all-clear { background: var(--note-all-clear); }
.toast { overflow-wrap: anywhere; }

/* A table's column of typed text breaks even a long word, so the figures beside it stay in sight. */
table .wrap { overflow-wrap: anywhere; }
table .unbroken { white-space: nowrap; }

/* Labels on the left and amounts on the right, as on a receipt. */
.figures { display: grid; grid-template-columns: minmax(0, 1fr); gap: 0.45rem; margin: 0; }
.figures > div { display: flex; align-items: baseline; justify-content: space-between; gap: 1rem; }
.figures dt { margin: 0; color: inherit; font: inherit; overflow-wrap: anywhere; }
.figures dd { flex: none; margin: 0; font-variant-numeric: tabular-nums; }
.figures input { width: 7rem; text-align: end; }
.figures .total, .figures .due { padding-top: 0.5rem; border-top: 2px solid; font-size: 1.1rem; font-weight: 700; }

/* Small cards that are printed two abreast, to be cut apart. */
.slips { display: grid; grid-template-columns: repeat(auto-fill, minmax(min(16.5rem, 100%), 1fr)); gap: 1rem; }

@media print {
  :root { --paper: white; }
  .no-print { display: none; }
  .bounds { max-width: none; padding-inline: 0; }
  .screen { display: block; padding-block: 0; }
  .screen > header { margin-bottom: 0.75rem; }
  .screen > * + * { margin-top: 0.75rem; }
  .slips { grid-template-columns: repeat(2, minmax(0, 1fr)); gap: 0.5rem; }
  .slips > .card { border: 1px dashed #666; box-shadow: none; break-inside: avoid; }
}
