.dispute { border-color: #d99a45; background: var(--sponge-tint); --gap: 0.6rem }
.dispute h2 { display: flex; align-items: center; gap: 0.5rem }
.dispute .row button { background: var(--card); border: 1px solid #d99a45 }
.dispute-note { grid-column: 1 / -1; padding-inline-start: 3.5rem; overflow-wrap: anywhere }
