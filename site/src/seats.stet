// Finds a player at the table: the one who is looking, or the one whom a turn belongs to.
import ../../src/game { Turn }
import ../../src/games { Player }

// The player whose page this is.
pub fn you(players: [Player]) -> read Player? { players.first_where(player => player.is_you) }

// Turns are numbered from 0, and go round the seats in order.
pub fn player_of(players: [Player], turn_number: Int) -> Player {
  players[turn_number.floor_mod(players.size)]
}

// Whose turn came before this turn or pause. A pause keeps that turn's number.
pub fn previous_player(players: [Player], turn: Turn) -> Player {
  player_of(players, if turn.is_paused { turn.number } else { turn.number - 1 - turn.passed_over })
}
