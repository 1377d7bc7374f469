.turn { gap: 0.9rem; border-color: var(--primary) }
input { height: auto; padding-block: 0.5rem; font: 700 1.35rem var(--font-heading); letter-spacing: 0.15em; text-transform: uppercase }
button.primary { height: auto; padding: 0.65rem 1.25rem }
.forecast { display: block }

.slice-step { display: grid; grid-template-columns: minmax(0, 1fr) auto; align-items: center; gap: 0.25rem 0.5rem }
.slice-step > span { grid-column: 1 / -1; font-weight: 500 }

/* This keeps the buttons from jumping as the message changes. */
.verdict { min-height: 3em; align-content: center }
.verdict .slice { font-size: 1.15rem }

/* On a phone and against the clock, the form is packed to fit the room that game_screen.css leaves
   for it. MissedTurn draws the line beside the heading, and Stet adds the field's own messages. */
@media (max-width: 53.99rem) {
  :global(.is-timed) form.turn { grid-template-columns: minmax(0, 1fr); gap: 0.35rem; padding: 0.5rem 0.75rem; font-size: 0.875rem }
  :global(.is-timed) .turn hgroup { display: flex; align-items: baseline; gap: 0.75rem }
  :global(.is-timed) .turn hgroup > :global(*) { white-space: nowrap }
  :global(.is-timed) .turn hgroup :global(p) { margin: 0; overflow: hidden; text-overflow: ellipsis }
  :global(.is-timed) .turn label { grid-template-columns: auto minmax(0, 1fr); align-items: center; gap: 0.75rem }
  :global(.is-timed) .turn input { grid-column: 2; padding-block: 0.35rem; font-size: 1.1rem; letter-spacing: 0.1em }
  :global(.is-timed) .turn :global(.alert) { margin: 0; padding: 0.25rem 0.5rem; font-size: 0.8rem }
  :global(.is-timed) .turn label ~ :global(*) { margin: 0; font-size: 0.8rem }
  :global(.is-timed) .turn .slice-step { row-gap: 0 }
}
