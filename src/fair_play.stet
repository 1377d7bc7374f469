// What must never happen to a player. These follow from the rules alone, so they also hold of any
// mutation that's added later, and they fail if a rule is loosened too far. Nothing calls them.
import ./game { Game }
import ./game_rules { is_lawful, may_delete, may_follow }

pub proof fn only_the_host_takes_points_away(was: Game, now: Game, user: Text, time: Moment) {
  require is_lawful(was, now, user, time)
  claim every number, play in was.plays {
    now.plays.get(number) is some(later)
      and later.entry.player == play.entry.player
      and (later.points() == play.points() or (user == was.host and later.points() == 0))
  }
}

pub proof fn nobody_scores_out_of_turn(was: Game, now: Game, user: Text, time: Moment) {
  require is_lawful(was, now, user, time) and now.plays.size > was.plays.size
  claim now.plays.size == was.plays.size + 1
  claim now.plays[was.plays.size].entry.player == user and was.player_up() == user
}

pub proof fn no_letter_moves(was: Game, now: Game, user: Text, time: Moment) {
  require is_lawful(was, now, user, time)
  claim now.strip.starts_with(was.strip) or (user == was.host and was.strip.starts_with(now.strip))
}

pub proof fn no_two_strips_share_a_version(was: Game, now: Game, user: Text, time: Moment) {
  require is_lawful(was, now, user, time)
  claim now.strip_version > was.strip_version
    or (now.strip_version == was.strip_version and now.strip == was.strip)
}

// The host may peel a word off meanwhile, but the same player is then up for a whole new day.
pub proof fn nobody_cuts_anothers_day_short(was: Game, now: Game, user: Text, time: Moment) {
  require is_lawful(was, now, user, time) and was.player_up() != user
  require was.turn is some(turn) and time < turn.since + 24h
  claim if was.player_up() is some(player) { now.player_up() == player }
  claim now.turn?.number == was.turn?.number and (now.turn == was.turn or now.turn?.since == time)
  claim user == was.host or (now.turn == was.turn and now.strip == was.strip)
}

pub proof fn no_edit_seats_another(was: Game, now: Game, user: Text, time: Moment) {
  require is_lawful(was, now, user, time)
  claim every player in now.players { player == user or was.players.has(player) }
}

// Nobody can add a word in another's name, so someone who stops playing stops getting new games.
pub proof fn no_rematch_seats_an_absent_guest(
  rematch: Game,
  earlier: Game,
  guest: Text,
  time: Moment,
) {
  require may_follow(rematch, earlier, time) and guest != rematch.host
  require every play in earlier.plays { play.entry.player != guest }
  claim not rematch.players.has(guest)
}

// Filling the tray leaves a mark that no edit removes, and nobody deletes a game that has it.
pub proof fn no_result_is_erased(was: Game, now: Game, user: Text, time: Moment) {
  require is_lawful(was, now, user, time)
  require (now.is_full() and not was.is_full()) or has_word_at_last_cell(was)
  claim has_word_at_last_cell(now)
  claim every anyone: Text { not may_delete(now, anyone) }
}

pub spec fn has_word_at_last_cell(game: Game) -> Bool {
  any play in game.plays {
    play.entry.start + play.entry.word.size >= game.recipe.tray.capacity()
  }
}
