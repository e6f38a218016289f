@media screen { .shares { width: 46rem; } }
h2 { overflow-wrap: anywhere; }
p { margin-bottom: 0.75rem; }
footer { display: flex; justify-content: end; }

.range {
  position: relative;
  width: 12rem;
  height: 20px;
  margin-inline: 8px;
  background: linear-gradient(var(--border), var(--border)) center / 100% 1px no-repeat;
}
.range span { position: absolute; top: 50%; translate: -50% -50%; }
.range .limits { box-sizing: content-box; height: 14px; padding-inline: 7px; border-radius: 7px; background: var(--household); translate: -7px -50%; }
.want { width: 2px; height: 22px; background: var(--foreground); }
.gets { width: 10px; height: 10px; border-radius: 50%; background: var(--on-household); }
