.history { display: grid; gap: 0.5rem }
ol { margin: 0; padding: 0; list-style: none }

li {
  display: grid;
  grid-template-columns: minmax(0, 1fr) 2.25rem;
  align-items: center;
  gap: 0.25rem;
  margin: 0;
  padding-block: 0.2rem;
  border-top: 1px solid var(--border);
}

.play { display: flex; align-items: center; gap: 0.75rem; padding: 0.4rem 0.5rem; border-radius: var(--radius); opacity: 1; text-align: start }
.play[aria-pressed=true], .play:enabled:hover { background: var(--sponge-tint) }
.words { display: flex; flex: 1; flex-wrap: wrap; align-items: center; gap: 0.1rem 0.6rem; min-width: 0 }
.words small { flex-basis: 100%; overflow-wrap: anywhere }
.word, .points { font-family: var(--font-heading); font-weight: 700 }
.points { font-size: 1.15rem }
.struck { text-decoration: line-through 2px; opacity: 0.6 }
