// How a game's players are shown.
import avatar { Avatar }
import ../../src/games { Player }

// Its color goes by the seat, so that two friends with the same name can be told apart.
pub view Token(seat: Int, name: Str) {
  <Avatar name={name} class="token seat-{seat}" aria-hidden="true"/>
}

pub view PlayerName(player: Player) {
  <span class="player-name">{player.name}</span>
  if roles(player.is_you, player.is_host) is some(said) { <small class="muted">{said}</small> }
}

table roles(is_you: Bool, is_host: Bool) -> Str? {
  true  | true  => "you, host"
  true  | false => "you"
  false | true  => "host"
  false | false => none
}

pub view Scoreboard(players: [Player]) {
  <ol class="scoreboard" aria-label="Scores">
    for seat, player in players key player.id {
      <li
        class="seat-{seat}"
        class.has-won={player.has_won}
        aria-current={if player.is_up { "true" }}
      >
        <Token seat={seat} name={player.name}/>
        <div>
          <PlayerName player={player}/>
          if player.is_sitting_out { <small class="warning">"Sitting out"</small> }
        </div>
        <strong class="score">"{player.score}"</strong>
      </li>
    }
  </ol>
}
