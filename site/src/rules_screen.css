.rules { display: grid; gap: 1.25rem; padding-inline-start: 1.75rem }
.rules li::marker { font: 700 1.15rem var(--font-heading); color: var(--primary-text) }
.rules h2 { margin-block-end: 0.25rem }
.example figcaption { color: var(--muted-foreground) }
