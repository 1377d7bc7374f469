// What must never happen to a player. These follow from the rules alone, so they also hold of any
// mutation that's added later, and they fail if a rule is loosened too far. Nothing calls them.
import ./game { Game }
import ./game_rules { Change, is_fresh, is_lawful, may_delete, may_follow }

pub proof fn only_the_host_takes_points_away(was: Game, now: Game, user: Text, time: Moment) {
  require is_lawful(was, now, user, time)
  claim every number, play in was.plays {
    now.plays.get(number) is some(later)
      and later.entry.player == play.entry.player
      and (later.points() == play.points() or (user == was.host and later.points() == 0))
  }
}

pub proof fn nobody_scores_out_of_turn(was: Game, now: Game, user: Text, time: Moment) {
  require is_lawful(was, now, user, time) and now.plays.size > was.plays.size
  claim now.plays.size == was.plays.size + 1
  claim now.plays[was.plays.size].entry.player == user and was.player_up() == user
}

pub proof fn no_letter_moves(was: Game, now: Game, user: Text, time: Moment) {
  require is_lawful(was, now, user, time)
  claim now.strip.starts_with(was.strip) or (user == was.host and was.strip.starts_with(now.strip))
}

pub proof fn no_two_strips_share_a_version(was: Game, now: Game, user: Text, time: Moment) {
  require is_lawful(was, now, user, time)
  claim now.strip_version > was.strip_version
    or (now.strip_version == was.strip_version and now.strip == was.strip)
}

// The host may peel a word off meanwhile, but the same player is then up for their whole time
// again.
pub proof fn nobody_cuts_anothers_turn_short(was: Game, now: Game, user: Text, time: Moment) {
  require is_lawful(was, now, user, time) and was.player_up() != user
  require was.turn is some(turn) and time < turn.since + was.full_time()
  claim if was.player_up() is some(player) { now.player_up() == player }
  claim now.turn?.number == was.turn?.number and (now.turn == was.turn or now.turn?.since == time)
  claim user == was.host or (now.turn == was.turn and now.strip == was.strip)
}

pub proof fn no_edit_seats_another(was: Game, now: Game, user: Text, time: Moment) {
  require is_lawful(was, now, user, time)
  claim every player in now.players { player == user or was.players.has(player) }
}

pub proof fn nobody_accepts_for_another(was: Game, now: Game, user: Text, time: Moment) {
  require is_lawful(was, now, user, time)
  claim every player in now.players {
    if player != user and not now.awaited.has(player) {
      was.players.has(player) and not was.awaited.has(player)
    }
  }
}

// Whatever the others do from the moment that a game is made, it never starts with someone in it
// who has done nothing.
pub proof fn no_game_starts_with_a_silent_guest(
  made: Game,
  host: Text,
  changes: [Change],
  guest: Text,
) {
  require is_fresh(made, host) and is_lawful_run(made, changes)
  require guest != host and every change in changes { change.user != guest }

  spec game = changes.last()?.now else made
  claim if game.players.has(guest) { game.turn is none and game.awaited.has(guest) }

  if changes.last() is some(last) {
    no_game_starts_with_a_silent_guest(made, host, changes[..changes.size - 1], guest)
    nobody_accepts_for_another(last.was, last.now, last.user, last.time)
  }
}

// Each change is lawful, and begins where the one before it ended.
spec fn is_lawful_run(made: Game, changes: [Change]) -> Bool {
  every i, change in changes {
    is_lawful(change.was, change.now, change.user, change.time)
      and identical(change.was, if i == 0 { made } else { changes[i - 1].now })
  }
}

// Nobody can add a word in another's name, so someone who stops playing stops getting new games.
pub proof fn no_rematch_seats_an_absent_guest(
  rematch: Game,
  earlier: Game,
  guest: Text,
  time: Moment,
) {
  require may_follow(rematch, earlier, time) and guest != rematch.host
  require every play in earlier.plays { play.entry.player != guest }
  claim not rematch.players.has(guest)
}

// Filling the tray leaves a mark that no edit removes, and nobody deletes a game that has it.
pub proof fn no_result_is_erased(was: Game, now: Game, user: Text, time: Moment) {
  require is_lawful(was, now, user, time)
  require (now.is_full() and not was.is_full()) or has_word_at_last_cell(was)
  claim has_word_at_last_cell(now)
  claim every anyone: Text { not may_delete(now, anyone) }
}

pub spec fn has_word_at_last_cell(game: Game) -> Bool {
  any play in game.plays {
    play.entry.start + play.entry.word.size >= game.recipe.tray.capacity()
  }
}
