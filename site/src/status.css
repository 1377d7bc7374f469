.game-status { --gap: 0.6rem }

.presence { display: flex; align-items: center; justify-content: space-between; gap: 1rem }
.presence p { margin: 0 }
.presence button { flex: none }

.result { text-align: center; align-items: center; justify-items: center; background: var(--sponge-tint) }
.result > :global(svg) { width: 2.75rem; height: 2.75rem; color: var(--primary-text) }
.result > :global(*) { align-self: center; justify-self: center }
.result h2 { font-size: 1.75rem }
