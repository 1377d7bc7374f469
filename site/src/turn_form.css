.turn { gap: 0.9rem; border-color: var(--primary) }
input { height: auto; padding-block: 0.5rem; font: 700 1.35rem var(--font-heading); letter-spacing: 0.15em; text-transform: uppercase }
button.primary { height: auto; padding: 0.65rem 1.25rem }
.forecast { display: block }

.slice-step { display: grid; grid-template-columns: minmax(0, 1fr) auto; align-items: center; gap: 0.25rem 0.5rem }
.slice-step > span { grid-column: 1 / -1; font-weight: 500 }

/* This keeps the buttons from jumping as the message changes. */
.verdict { min-height: 3em; align-content: center }
.verdict .slice { font-size: 1.15rem }
