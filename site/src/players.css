.token { background: var(--seat); color: #fff }
.seat-0 { --seat: #b81e4b }
.seat-1 { --seat: #1f62b0 }
.seat-2 { --seat: #2f7a3a }
.seat-3 { --seat: #a85400 }
.seat-4 { --seat: #7440b0 }
.seat-5 { --seat: #0d7480 }
.seat-6 { --seat: #6b4a36 }
.seat-7 { --seat: #55606e }

.scoreboard { display: grid; grid-template-columns: repeat(2, minmax(0, 1fr)); gap: 0.5rem; margin: 0; padding: 0 }

.scoreboard li {
  display: flex;
  align-items: center;
  gap: 0.5rem;
  min-height: 3rem;
  margin: 0;
  padding: 0.25rem 0.75rem 0.25rem 0.5rem;
  border: 1px solid var(--border);
  border-radius: var(--radius);
  background: var(--card);
}

.scoreboard li[aria-current] { border-color: var(--seat); box-shadow: 0 0 0 2px var(--seat) }
.scoreboard li.has-won { border-color: #d99a45; background: var(--sponge-tint) }
.scoreboard div { display: grid; flex: 1; min-width: 0; line-height: 1.2 }
.scoreboard .player-name { overflow: hidden; text-overflow: ellipsis; white-space: nowrap }
.score { font: 700 1.4rem var(--font-heading) }
