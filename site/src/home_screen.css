.game-cards {
  display: grid;
  grid-template-columns: repeat(auto-fill, minmax(min(21rem, 100%), 1fr));
  gap: 1rem;
  padding: 0;
  list-style: none;
}

.game-cards > li { margin: 0 }

.game-card {
  display: grid;
  grid-template-columns: 7.5rem minmax(0, 1fr);
  gap: 1rem;
  align-items: center;
  height: 100%;
  padding: 0.75rem;
  color: inherit;
  text-decoration: none;
  overflow-wrap: anywhere;
}

.game-card:hover { border-color: var(--primary) }
.game-card > div:last-child { display: grid; gap: 0.4rem; justify-items: start }
.badge { white-space: normal; height: auto }
.game-card p { margin: 0 }
.game-card p > span { display: inline-block }
