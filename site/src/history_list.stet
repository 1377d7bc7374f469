// The words that have been played, newest first. Pressing one shows it on the tray.
import icons { Icon }
import ../../src/games { GameView }
import ../../src/history { PlayView }
import ./dispute_views { DisputeMenu, DisputeNotes }
import ./players { Token }

pub view HistoryList(game: GameView, shown: Int?, on.show: Int) {
  <section class="history">
    <h2>"Words so far"</h2>
    if game.plays.is_empty() { <p class="muted">"There's only the filling so far."</p> }
    <ol reversed>
      for play in game.plays.reversed() {
        <li>
          <PlayButton play={play} is_shown={shown == play.number} on.click={on.show(play.number)}/>
          <DisputeMenu game_id={game.id} play={play}/>
          <DisputeNotes play={play}/>
        </li>
      }
    </ol>
  </section>
}

view PlayButton(play: PlayView, is_shown: Bool, ...button) {
  live is_struck =
    play.disputes.any(dispute => dispute.part is :word and dispute.outcome is :struck)

  <button class="plain play" aria-pressed={is_shown} disabled={play.is_peeled} ...>
    <Token seat={play.seat} name={play.player}/>
    <span class="words">
      <span class="word" class.struck={@is_struck}>{play.word}</span>
      if play.slice is some(slice) {
        <span class="slice" class.struck={play.points == 0}>
          <Icon name={icons.slice}/>{slice.word}
        </span>
      }
      <small class="muted">{play.player}</small>
    </span>
    <span class="points" class.muted={play.points == 0}>
      if play.points > 0 { "+{play.points}" } else { "0" }
    </span>
  </button>
}
