// How a game's players are shown.
import avatar { Avatar }
import ../../src/games { Player }

// Its color goes by the seat, so that two friends with the same name can be told apart.
pub view Token(seat: Int, name: Str) {
  <Avatar name={name} class="token seat-{seat}" aria-hidden="true"/>
}

pub view PlayerName(player: Player) {
  <span class="player-name">{player.name}</span>
  if roles(player.is_you, player.is_host) is some(said) { <small class="muted">{said}</small> }
}

table roles(is_you: Bool, is_host: Bool) -> Str? {
  true  | true  => "you, host"
  true  | false => "you"
  false | true  => "host"
  false | false => none
}
