// What must never happen to a player. These follow from the rules alone, so they also hold of any
// mutation that's added later, and they fail if a rule is loosened too far. Nothing calls them.
import ./game { Game, Turn }
import ./game_rules {
  Change, is_fresh, is_lawful, may_delete, may_follow, the_server, waits_for_the_right_player,
}

pub proof fn only_the_host_takes_points_away(was: Game, game: Game, user: Text, now: Moment) {
  require is_lawful(was, game, user, now)
  claim every number, play in was.plays {
    game.plays.get(number) is some(later)
      and later.entry.player == play.entry.player
      and (later.points() == play.points() or (user == was.host and later.points() == 0))
  }
}

pub proof fn nobody_scores_out_of_turn(was: Game, game: Game, user: Text, now: Moment) {
  require is_lawful(was, game, user, now) and game.plays.size > was.plays.size
  claim game.plays.size == was.plays.size + 1
  claim game.plays[was.plays.size].entry.player == user and was.player_up() == user
}

pub proof fn no_letter_moves(was: Game, game: Game, user: Text, now: Moment) {
  require is_lawful(was, game, user, now)
  claim game.strip.starts_with(was.strip)
    or (user == was.host and was.strip.starts_with(game.strip))
}

pub proof fn no_two_strips_share_a_version(was: Game, game: Game, user: Text, now: Moment) {
  require is_lawful(was, game, user, now)
  claim game.strip_version > was.strip_version
    or (game.strip_version == was.strip_version and game.strip == was.strip)
}

// The host may peel a word off meanwhile, but the same player is then up for their whole time
// again.
pub proof fn nobody_cuts_anothers_turn_short(was: Game, game: Game, user: Text, now: Moment) {
  require is_lawful(was, game, user, now) and was.player_up() != user
  require was.turn is some(turn) and now < turn.since + was.full_time() and not was.is_paused()

  spec reminded = was.turn.map(it => Turn { ..it, remind_at: none })
  spec is_same_turn = game.turn == was.turn or (user == the_server and game.turn == reminded)
  claim if was.player_up() is some(player) { game.player_up() == player }
  claim game.turn?.number == was.turn?.number and (is_same_turn or game.turn?.since == now)
  claim user == was.host or (is_same_turn and game.strip == was.strip)
}

// However late a change comes, whoever it makes up has all of their time ahead of them.
pub proof fn no_turn_begins_in_the_past(was: Game, game: Game, user: Text, now: Moment) {
  require is_lawful(was, game, user, now) and game.player_up() != was.player_up()
  claim if game.deadline() is some(end) { end == now + was.full_time() }
}

pub proof fn nobody_plays_after_their_time(was: Game, game: Game, user: Text, now: Moment) {
  require is_lawful(was, game, user, now) and was.recipe.clock is not :no_clock
  require was.turn is some(turn) and now >= turn.since + was.full_time()
  claim game.plays.size == was.plays.size
}

// Whoever was given the latest turn gets the next only by their own request, a day into a pause.
// A pause remembers who that was, and is never dated earlier than it began.
pub proof fn nobody_gets_two_turns_running(was: Game, game: Game, user: Text, now: Moment) {
  require is_lawful(was, game, user, now)
  claim if was.turn is some(last) and game.turn is some(next) {
    if next.is_paused {
      game.latest_player() == was.latest_player()
        and (next.since == now or (last.is_paused and next.since == last.since))
    } else if game.latest_player() == was.latest_player()
        and (last.is_paused or next.number != last.number) {
      was.is_paused() and now >= last.since + 24h and game.latest_player() == user
    }
  }
}

pub proof fn nobody_brings_another_back(was: Game, game: Game, user: Text, now: Moment) {
  require is_lawful(was, game, user, now)
  claim every player in was.players {
    if player != user and was.sitting_out.has(player) { game.sitting_out.has(player) }
  }
}

// Whoever ends their own turn in time has no miss against them.
pub proof fn playing_clears_the_count(was: Game, game: Game, user: Text, now: Moment) {
  require is_lawful(was, game, user, now) and not was.is_out_of_time(now)
  require was.player_up() == user and game.player_up() != user
  claim not game.missed.has(user)
}

// From then on, whatever the others and the server do, they're only sat out once two of their
// turns have had their full time.
pub proof fn nobody_is_sat_out_before_two_misses(first: Game, changes: [Change], player: Text) {
  require is_lawful_run(first, changes) and first.has_started() and first.players.has(player)
  require not first.missed.has(player) and not first.sitting_out.has(player)
  require every change in changes { change.user != player }

  spec game = changes.last()?.game else first
  spec misses = changes.count(change => ends_whole_turn(change, player))
  claim game.has_started() and game.players.has(player)
  claim if game.missed.has(player) { misses >= 1 }
  claim if game.sitting_out.has(player) { misses >= 2 }

  if changes.last() is some(last) {
    nobody_is_sat_out_before_two_misses(first, changes[..changes.size - 1], player)
    only_a_whole_turn_counts_as_missed(last, player)
  }
}

proof fn only_a_whole_turn_counts_as_missed(change: Change, player: Text) {
  require is_lawful(change.was, change.game, change.user, change.now)
  require change.was.has_started() and change.was.players.has(player) and change.user != player
  claim change.game.has_started() and change.game.players.has(player)
  claim if change.game.missed.has(player) and not change.was.missed.has(player) {
    ends_whole_turn(change, player)
  }

  claim if change.game.sitting_out.has(player) and not change.was.sitting_out.has(player) {
    change.was.missed.has(player) and ends_whole_turn(change, player)
  }
}

spec fn ends_whole_turn(change: Change, player: Str) -> Bool {
  change.was.player_up() == player
    and change.game.player_up() != player
    and change.was.turn is some(turn)
    and change.now >= turn.since + change.was.full_time()
}

// No game ever waits for someone who is sitting out, or stays paused while another could play.
pub proof fn no_game_waits_needlessly(made: Game, host: Text, changes: [Change]) {
  require is_fresh(made, host) and is_lawful_run(made, changes)
  claim waits_for_the_right_player(changes.last()?.game else made)

  if not changes.is_empty() {
    no_game_waits_needlessly(made, host, changes[..changes.size - 1])
  }
}

pub proof fn no_edit_seats_another(was: Game, game: Game, user: Text, now: Moment) {
  require is_lawful(was, game, user, now)
  claim every player in game.players { player == user or was.players.has(player) }
}

pub proof fn nobody_accepts_for_another(was: Game, game: Game, user: Text, now: Moment) {
  require is_lawful(was, game, user, now)
  claim every player in game.players {
    if player != user and not game.awaited.has(player) {
      was.players.has(player) and not was.awaited.has(player)
    }
  }
}

// Whatever the others do from the moment that a game is made, it never starts with someone in it
// who has done nothing.
pub proof fn no_game_starts_with_a_silent_guest(
  made: Game,
  host: Text,
  changes: [Change],
  guest: Text,
) {
  require is_fresh(made, host) and is_lawful_run(made, changes)
  require guest != host and every change in changes { change.user != guest }

  spec game = changes.last()?.game else made
  claim if game.players.has(guest) { game.turn is none and game.awaited.has(guest) }

  if changes.last() is some(last) {
    no_game_starts_with_a_silent_guest(made, host, changes[..changes.size - 1], guest)
    nobody_accepts_for_another(last.was, last.game, last.user, last.now)
  }
}

// Each change is lawful, and begins where the one before it ended.
spec fn is_lawful_run(made: Game, changes: [Change]) -> Bool {
  every i, change in changes {
    is_lawful(change.was, change.game, change.user, change.now)
      and identical(change.was, if i == 0 { made } else { changes[i - 1].game })
  }
}

// Nobody can add a word in another's name, so someone who stops playing stops getting new games.
pub proof fn no_rematch_seats_an_absent_guest(
  rematch: Game,
  earlier: Game,
  guest: Text,
  now: Moment,
) {
  require may_follow(rematch, earlier, now) and guest != rematch.host
  require every play in earlier.plays { play.entry.player != guest }
  claim not rematch.players.has(guest)
}

// Filling the tray leaves a mark that no edit removes, and nobody deletes a game that has it.
pub proof fn no_result_is_erased(was: Game, game: Game, user: Text, now: Moment) {
  require is_lawful(was, game, user, now)
  require (game.is_full() and not was.is_full()) or has_word_at_last_cell(was)
  claim has_word_at_last_cell(game)
  claim every anyone: Text { not may_delete(game, anyone) }
}

pub spec fn has_word_at_last_cell(game: Game) -> Bool {
  any play in game.plays {
    play.entry.start + play.entry.word.size >= game.recipe.tray.capacity()
  }
}
