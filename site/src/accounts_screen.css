.standing { display: grid; grid-template-columns: repeat(auto-fit, minmax(min(18rem, 100%), 1fr)); gap: 1.2rem 3rem; }
.standing h3 { margin-bottom: 0.6rem; }
button.link { height: auto; white-space: normal; text-align: start; }
button.link :global(.household > :last-child) { text-decoration: underline; }
.former .row { gap: 0.6rem 1.5rem; }
