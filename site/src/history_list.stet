// The words that have been played, newest first. Pressing one shows it on the tray.
import icons { Icon }
import ../../src/games { GameView }
import ../../src/history { PlayView }
import ./players { Token }

pub view HistoryList(game: GameView, shown: Int?, on.show: Int) {
  <section class="history">
    <h2>"Words so far"</h2>
    if game.plays.is_empty() { <p class="muted">"There's only the filling so far."</p> }
    <ol reversed>
      for play in game.plays.reversed() {
        <li>
          <PlayButton play={play} is_shown={shown == play.number} on.click={on.show(play.number)}/>
        </li>
      }
    </ol>
  </section>
}

view PlayButton(play: PlayView, is_shown: Bool, ...button) {
  <button class="plain play" aria-pressed={is_shown} disabled={play.is_peeled} ...>
    <Token seat={play.seat} name={play.player}/>
    <span class="words">
      <span class="word">{play.word}</span>
      if play.slice is some(slice) {
        <span class="slice"><Icon name={icons.slice}/>{slice.word}</span>
      }
      <small class="muted">{play.player}</small>
    </span>
    <span class="points" class.muted={play.points == 0}>
      if play.points > 0 { "+{play.points}" } else { "0" }
    </span>
  </button>
}
