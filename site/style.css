@import "stet/look";

@palette { color: #b81e4b; gray: warm }

:root {
  --radius: 0.75rem;
  --font-size: 1rem;
  --font-heading: "Iowan Old Style", "Palatino Linotype", Georgia, "DejaVu Serif", serif;
  --background: light-dark(#fffaf1, #1c1514);
  --tray: light-dark(#e9f1ee, #26302e);
  --tray-rim: light-dark(#c9dcd6, #3a4a46);
  --tray-spot: light-dark(#b5cdc6, #4b5e59);
  --sponge-tint: light-dark(#fdefc9, #3a2c18);
  --knife: #0d6b66;
}

.brand { font-family: var(--font-heading) }
.account { text-decoration: none }

.sign-in { width: 100%; max-width: 24rem; margin-inline: auto }
.signed-out { visibility: hidden }
.sign-in-again { width: 26rem; border: 0; background: none; box-shadow: none }
.sign-in-again[open] { display: grid; gap: 1rem }
.sign-in-again > .row { order: -1 }
.sign-in-again::backdrop { background: var(--background) }
fieldset[name=code] { display: contents }

.filling-raspberry { --jam: #c81d4e }
.filling-blueberry { --jam: #5546a8 }
.filling-marmalade { --jam: #e2620e }
.filling-chocolate { --jam: #6b3a22 }
.filling-pistachio { --jam: #6c9a35 }

.halves {
  display: grid;
  grid-template-columns: repeat(auto-fit, minmax(min(20rem, 100%), 1fr));
  gap: 1.5rem 3rem;
  align-items: start;
}

.welcome { max-width: 56rem }
.welcome > hgroup { text-align: center; margin-block: 1rem }
.welcome > hgroup h1 { font-size: clamp(2rem, 7vw, 3.25rem); color: var(--primary-text) }
.welcome > hgroup p { font-size: 1.125rem; margin-inline: auto }
.welcome .sign-in { max-width: none }

.example { display: grid; gap: 0.75rem; margin: 0; max-width: 32rem }
.example figcaption { color: var(--muted-foreground) }

.rules { display: grid; gap: 1.25rem; padding-inline-start: 1.75rem }
.rules li::marker { font: 700 1.15rem var(--font-heading); color: var(--primary-text) }
.rules h2 { margin-block-end: 0.25rem }

h2, h3 { font-family: var(--font-heading) }
.flow > section { border-color: var(--border) }
h1, h2, .card { overflow-wrap: anywhere }

.token { background: var(--seat); color: #fff }
.seat-0 { --seat: #b81e4b }
.seat-1 { --seat: #1f62b0 }
.seat-2 { --seat: #2f7a3a }
.seat-3 { --seat: #a85400 }
.seat-4 { --seat: #7440b0 }
.seat-5 { --seat: #0d7480 }
.seat-6 { --seat: #6b4a36 }
.seat-7 { --seat: #55606e }

/* A game is one column on a phone. On a wider screen the tray stays in view beside the rest. */
.game {
  display: grid;
  grid-template-columns: minmax(0, 1fr);
  gap: 1rem;
  align-content: start;
  width: 100%;
  max-width: 38rem;
  margin-inline: auto;
  padding: 1rem 0.75rem 2rem;
}

.game > header { display: flex; justify-content: space-between; align-items: start; gap: 1rem }
.game.is-timed { scroll-margin-top: 100vh }
.game.is-timed > header { display: grid; grid-template-columns: minmax(0, 1fr) auto auto; align-items: center; gap: 0 }
.is-timed > header > hgroup { display: contents }
.is-timed > header > hgroup > p { grid-area: 2 / 1 / auto / -1; margin: 0 }
.is-timed h1 { overflow: hidden; text-overflow: ellipsis; white-space: nowrap }
.board { display: grid; gap: 0.5rem }
.panels { display: contents; min-width: 0; margin: 0; padding: 0; border: 0 }

/* A disabled fieldset leaves out links, and the host's menu above it. */
.game:has(> .panels:disabled) { pointer-events: none }

/* On a phone, whatever there is to do comes first. */
@media (max-width: 53.99rem) {
  .game > header, .presence.card { order: -1 }
  .board.is-waiting, .scoreboard, .history { order: 1 }

  /* Against the clock, the tray leaves room for the countdown, the form and its messages. */
  .game.is-timed { gap: 0.4rem; padding-top: 0.4rem }
  .is-timed .board { grid-template-columns: min(100%, max(16rem, 100svh - 30.5rem)); justify-content: center; gap: 0 }
  .is-timed h1 { font-size: 1.25rem }
  .is-timed > header hgroup p, .is-timed .room { font-size: 0.8rem }
  .is-timed form.turn { grid-template-columns: minmax(0, 1fr); gap: 0.35rem; padding: 0.5rem 0.75rem; font-size: 0.875rem }
  .is-timed .turn hgroup { display: flex; align-items: baseline; gap: 0.75rem }
  .is-timed .turn hgroup > * { white-space: nowrap }
  .is-timed .turn hgroup p { margin: 0; overflow: hidden; text-overflow: ellipsis }
  .is-timed .turn label { grid-template-columns: auto minmax(0, 1fr); align-items: center; gap: 0.75rem }
  .is-timed .turn input { grid-column: 2; padding-block: 0.35rem; font-size: 1.1rem; letter-spacing: 0.1em }
  .is-timed .turn .alert { margin: 0; padding: 0.25rem 0.5rem; font-size: 0.8rem }
  .is-timed .turn label ~ * { margin: 0; font-size: 0.8rem }
  .is-timed .turn .slice-step { row-gap: 0 }
}

@media (min-width: 54rem) {
  .game {
    grid-template-columns: minmax(22rem, calc(100dvh - 9rem)) minmax(25rem, 29rem);
    grid-template-rows: auto auto 1fr;
    justify-content: center;
    column-gap: 2.5rem;
    max-width: 88rem;
    padding: 1.5rem;
  }

  .board { grid-area: 1 / 1 / span 3; position: sticky; top: 4.75rem; align-self: start }
  .panels { display: grid; grid-template-columns: minmax(0, 1fr); gap: 1rem; align-content: start }
}

.seats > li { align-items: center; gap: 0.75rem }
.invitation { display: block; padding: 0.6rem 0.75rem; user-select: all }
.game-status { --gap: 0.6rem }
.presence { display: flex; align-items: center; justify-content: space-between; gap: 1rem }
.presence p { margin: 0 }
.presence button { flex: none }
.room { text-align: center }
.result { text-align: center; align-items: center; justify-items: center; background: var(--sponge-tint) }
.result > svg { width: 2.75rem; height: 2.75rem; color: var(--primary-text) }
.result > * { align-self: center; justify-self: center }
.result h2 { font-size: 1.75rem }

.slice {
  display: inline-flex;
  align-items: center;
  gap: 0.3em;
  padding: 0.1em 0.6em;
  border-radius: 1em;
  background: var(--knife);
  color: #fff;
  font: 700 0.9em/1.5 var(--font-heading);
}

.dispute { border-color: #d99a45; background: var(--sponge-tint); --gap: 0.6rem }
.dispute h2 { display: flex; align-items: center; gap: 0.5rem }
.dispute .row button { background: var(--card); border: 1px solid #d99a45 }
.dispute-note { grid-column: 1 / -1; padding-inline-start: 3.5rem; overflow-wrap: anywhere }

.league { max-width: 52rem }
