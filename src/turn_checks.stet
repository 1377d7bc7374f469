// Whether a player may act on a turn now, and what they're told if not. access.stet has already
// found that they have a seat at the game.
import calls
import ./game { Game }

pub fn check_under_way(game: Game) {
  if game.is_full() {
    fail calls.invalid("The tray is full, so there are no more turns.")
  }

  if not game.has_started() { fail calls.invalid("The host hasn't started the game yet.") }
}

fn is_another_turn(game: Game, turn_number: Int) -> Bool {
  game.turn is some(turn) and turn.number != turn_number
}

// For a pass or a skip.
pub fn check_turn_number(game: Game, turn_number: Int) {
  check_under_way(game)
  if is_another_turn(game, turn_number) { fail calls.invalid("That turn is already over.") }
}

// For a word, in place of `check_turn_number`. Its player has to be told that it wasn't played, so
// a late word gets a refusal of its own. That comes first, since the turns that it missed may also
// have changed the strip or filled the tray.
pub fn check_turn_and_strip(game: Game, turn_number: Int, strip_version: Int) {
  if is_another_turn(game, turn_number) {
    fail calls.invalid("That turn is already over. Your word wasn't played.")
  }

  if strip_version != game.strip_version {
    fail calls.invalid(
      "The strip has changed since you wrote that, so your letters would land elsewhere. Your word wasn't played."
    )
  }

  check_under_way(game)
}

pub fn check_is_up(game: Game, player: Str) {
  if game.is_paused() { fail calls.forbidden("The game is paused.") }
  if game.player_up() != player { fail calls.forbidden("It isn't your turn.") }
}

// The job that ends a turn may come a little late.
pub fn check_has_time(game: Game, now: Moment) {
  if game.is_out_of_time(now) { fail calls.invalid("Your time has run out.") }
}

// A missing player can only hold up a game for this long, by a turn with no clock or by a pause.
const patience = 24h

fn has_waited_a_day(game: Game, now: Moment) -> Bool {
  game.turn is some(turn) and now >= turn.since + patience
}

// Why a player may not skip the present turn, or none if they may.
pub fn skip_refusal(game: Game, player: Str, now: Moment) -> Str? {
  if game.recipe.clock is not :no_clock { return "Nobody can skip a turn in a game with a clock." }

  if game.is_paused() { return "The game is paused, so there's no turn to skip." }
  if game.player_up() == player { return "It's your own turn, so pass instead." }
  if has_waited_a_day(game, now) {
    none
  } else {
    "It's too soon to skip. A turn has to last a day first."
  }
}

// Why a player may not take another turn in a pause, or none if they may.
pub fn play_on_refusal(game: Game, player: Str, now: Moment) -> Str? {
  if not game.is_paused() { return "The game isn't paused." }
  if game.sitting_out.has(player) { return "You're sitting out, so come back first." }
  if game.latest_player() != player { return "Only whoever had the last turn can play on." }
  if has_waited_a_day(game, now) {
    none
  } else {
    "It's too soon to play on. A pause has to last a day first."
  }
}
