/* Where the parts of a game go. Gathering and Playing each draw a .board and its .panels. */

/* A game is one column on a phone. On a wider screen the tray stays in view beside the rest. */
.game {
  display: grid;
  grid-template-columns: minmax(0, 1fr);
  gap: 1rem;
  align-content: start;
  width: 100%;
  max-width: 38rem;
  margin-inline: auto;
  padding: 1rem 0.75rem 2rem;
}

.game > header { display: flex; justify-content: space-between; align-items: start; gap: 1rem }
:global(.board) { display: grid; gap: 0.5rem }
:global(.panels) { display: contents; min-width: 0; margin: 0; padding: 0; border: 0 }

/* Playing scrolls to the game when a timed turn begins. A margin of a whole window takes that to
   the very top of the page. With none, the countdown would end up behind the app's top bar. */
.game.is-timed { scroll-margin-top: 100vh }

/* The countdown shares a row with the game's name, and the recipe goes under both. */
.game.is-timed > header { display: grid; grid-template-columns: minmax(0, 1fr) auto auto; align-items: center; gap: 0 }
.is-timed > header > hgroup { display: contents }
.is-timed > header > hgroup > p { grid-area: 2 / 1 / auto / -1; margin: 0 }
.is-timed h1 { overflow: hidden; text-overflow: ellipsis; white-space: nowrap }

@media (max-width: 53.99rem) {
  /* On a phone, whatever there is to do comes first. */
  .game > header, :global(.presence.card) { order: -1 }
  :global(.board.is-waiting), :global(.scoreboard), :global(.history) { order: 1 }

  /* Against the clock, a whole turn has to fit without scrolling, as src/phone.tests checks. */
  .game.is-timed { gap: 0.4rem; padding-top: 0.4rem }
  .is-timed h1 { font-size: 1.25rem }
  .is-timed > header hgroup p, .is-timed :global(.room) { font-size: 0.8rem }

  .is-timed :global(.board) {
    /* The height of all else that has to be in view: the app's two bars, the header, the line
       under the tray, and the form with its messages. If one of those grows, raise this. */
    --rest-of-turn: 30.5rem;

    grid-template-columns: min(100%, max(16rem, 100svh - var(--rest-of-turn)));
    justify-content: center;
    gap: 0;
  }
}

@media (min-width: 54rem) {
  .game {
    grid-template-columns: minmax(22rem, calc(100dvh - 9rem)) minmax(25rem, 29rem);
    grid-template-rows: auto auto 1fr;
    justify-content: center;
    column-gap: 2.5rem;
    max-width: 88rem;
    padding: 1.5rem;
  }

  :global(.board) { grid-area: 1 / 1 / span 3; position: sticky; top: 4.75rem; align-self: start }
  :global(.panels) { display: grid; grid-template-columns: minmax(0, 1fr); gap: 1rem; align-content: start }
}
