// Taking a turn: adding a word and claiming a slice, passing, or missing it.
import calls
import server/backend { Tx, User }
import ../share/slicing { Line, coils_crossed, is_claimable }
import ../share/words { Word, rolled_on }
import ./access
import ./game { Game, is_next_turn, max_plays, only_ends_turn }
import ./game_rules { is_lawful, the_server }
import ./plays { Entry, Play, Slice }
import ./state { State }
import ./turn_checks {
  check_has_time, check_is_up, check_turn_and_strip, check_turn_number, skip_refusal,
}

// A move names the turn and the strip that its player was looking at. It takes both, since a pass
// leaves the strip as it is, and a peeling leaves the turn.
pub data Move { turn_number: Int, strip_version: Int, word: Word, slice: Line? }

export mutation add_word(user: User, edit db: State, edit tx: Tx, id: Text, move: Move) {
  spec saved = access.as_player(old db, user, id)
  claim succeeds == (saved is some(was) and after_move(was, user.id, move, tx.now) succeeds)
  claim if succeeds and saved is some(was) {
    db.holds(id, after_move(was, user.id, move, tx.now))
      and db.games.differs_only_at(old db.games, id)
  }

  game = access.game(db, user, id, :play)
  db.save(id, after_move(game, user.id, move, tx.now))
}

// A page sends this by itself when its player's time is nearly up.
export mutation autoplay(user: User, edit db: State, edit tx: Tx, id: Text, move: Move) {
  spec saved = access.as_player(old db, user, id)
  claim succeeds == (saved is some(was) and after_autoplay(was, user.id, move, tx.now) succeeds)
  claim if succeeds and saved is some(was) {
    db.holds(id, after_autoplay(was, user.id, move, tx.now))
      and db.games.differs_only_at(old db.games, id)
  }

  game = access.game(db, user, id, :play)
  db.save(id, after_autoplay(game, user.id, move, tx.now))
}

// The turn's number keeps a pass that arrives late from costing a later turn.
export mutation pass(user: User, edit db: State, edit tx: Tx, id: Text, turn_number: Int) {
  spec saved = access.as_player(old db, user, id)
  claim succeeds == (saved is some(was) and after_pass(was, user.id, turn_number, tx.now) succeeds)
  claim if succeeds and saved is some(was) {
    db.holds(id, after_pass(was, user.id, turn_number, tx.now))
      and db.games.differs_only_at(old db.games, id)
  }

  game = access.game(db, user, id, :play)
  db.save(id, after_pass(game, user.id, turn_number, tx.now))
}

export mutation skip(user: User, edit db: State, edit tx: Tx, id: Text, turn_number: Int) {
  spec saved = access.as_player(old db, user, id)
  claim succeeds == (saved is some(was) and after_skip(was, user.id, turn_number, tx.now) succeeds)
  claim if succeeds and saved is some(was) {
    db.holds(id, after_skip(was, user.id, turn_number, tx.now))
      and db.games.differs_only_at(old db.games, id)
  }

  game = access.game(db, user, id, :play)
  db.save(id, after_skip(game, user.id, turn_number, tx.now))
}

// A job calls this at a game's deadline. The next turn begins now and not at that deadline, so it
// gets its whole time even after an outage.
pub fn run_out(edit db: State, edit tx: Tx, id: Str) {
  claim (old db).game_at(id) is some(was)
    and was.is_out_of_time(tx.now)
    and db.holds(id, after_timeout(was, tx.now))
  claim db.games.differs_only_at(old db.games, id)

  game = access.due_game(db, tx, id)
  db.save(id, after_timeout(game, tx.now))
}

fn after_timeout(game: Game, now: Moment) -> Game {
  require game.is_out_of_time(now)
  claim only_ends_turn(game, result, :timeout, now)
  claim is_lawful(game, result, the_server, now)

  game.with_turn_ended(:timeout, now)
}

fn after_pass(game: Game, player: Str, turn_number: Int, now: Moment) -> Game {
  claim succeeds
    == (game.turn?.number == turn_number
      and game.player_up() == player
      and not game.is_out_of_time(now))
  claim if succeeds { only_ends_turn(game, result, :pass, now) }
  claim if succeeds { is_lawful(game, result, player, now) }

  check_turn_number(game, turn_number)
  check_is_up(game, player)
  check_has_time(game, now)
  game.with_turn_ended(:pass, now)
}

fn after_skip(game: Game, player: Str, turn_number: Int, now: Moment) -> Game {
  proved require game.players.has(player)
  claim succeeds
    == (game.turn is some(present)
      and present.number == turn_number
      and game.player_up() is some(absent)
      and absent != player
      and game.recipe.clock is :no_clock
      and now >= present.since + 24h)
  claim if succeeds { only_ends_turn(game, result, :skip, now) }
  claim if succeeds { is_lawful(game, result, player, now) }

  check_turn_number(game, turn_number)
  if skip_refusal(game, player, now) is some(reason) { fail calls.forbidden(reason) }
  game.with_turn_ended(:skip, now)
}

pub fn after_move(game: Game, player: Str, move: Move, now: Moment) -> Game {
  spec letters = rolled_on(game.strip, move.word, game.recipe.tray).size
  claim succeeds
    == (move.strip_version == game.strip_version
      and game.turn?.number == move.turn_number
      and game.player_up() == player
      and not game.is_out_of_time(now)
      and game.plays.size < 200
      and (if move.slice is some(line) { is_claimable(line, letters, game.strip.size) }))

  // No letter moves, and the new turn is worth just the coils that its slice crosses.
  claim if succeeds { result.strip.starts_with(game.strip) }
  claim if succeeds {
    result.plays.size == game.plays.size + 1
      and result.plays[game.plays.size].entry.player == player
      and result.plays[game.plays.size].points()
        == if move.slice is some(line) { coils_crossed(line) } else { 0 }
  }

  // The word's letters are added, or as many as fit, and the strip gets a new version.
  spec room = game.recipe.tray.capacity() - game.strip.size
  claim if succeeds {
    result.strip.bytes == game.strip.bytes + move.word.bytes[..min(move.word.size, room)]
      and result.strip_version == game.strip_version + 1
  }

  // Earlier plays are kept, and the new one says just what was played.
  claim if succeeds { result.plays[..game.plays.size] == game.plays }
  claim if succeeds {
    records(result.plays[game.plays.size], move, game.strip.size, now)
  }

  // The turn moves on, and nothing else changes.
  claim if succeeds {
    is_next_turn(game, result, :word, now) and result.has_setup_of(game)
  }

  claim if succeeds { is_lawful(game, result, player, now) }

  check_turn_and_strip(game, move.turn_number, move.strip_version)
  check_is_up(game, player)
  check_has_time(game, now)
  if game.plays.size >= max_plays {
    fail calls.invalid("A game can't have more than {max_plays} words, counting those peeled off.")
  }

  strip = rolled_on(game.strip, move.word, game.recipe.tray)
  entry = Entry {
    player,
    word: move.word,
    start: game.strip.size,
    strip_version: move.strip_version,
    slice: if move.slice is some(line) {
      claimed_slice(line, strip, game.strip.size)
    } else {
      none
    },
    at: now,
  }

  Game {
    ..game.with_turn_ended(:word, now),
    strip,
    strip_version: game.strip_version + 1,
    plays: game.plays + [Play { entry }],
  }
}

fn after_autoplay(game: Game, player: Str, move: Move, now: Moment) -> Game {
  claim succeeds
    == (game.recipe.clock is not :no_clock and after_move(game, player, move, now) succeeds)

  // It's an ordinary turn.
  claim if succeeds { result == after_move(game, player, move, now) }
  claim if succeeds { is_lawful(game, result, player, now) }

  if game.recipe.clock is :no_clock {
    fail calls.invalid("This game has no clock, so a word is only played when you press Play.")
  }

  after_move(game, player, move, now)
}

// A word ends the turn that it was meant for, no later change brings that turn back, and no word is
// played for a turn that has ended, whether its player or their page sends it.
pub proof fn a_word_is_only_played_in_its_own_turn(
  was: Game,
  game: Game,
  user: Text,
  move: Move,
  now: Moment,
) {
  claim if after_move(was, user, move, now) returns played { has_ended(played, move.turn_number) }
  claim if has_ended(was, move.turn_number) and is_lawful(was, game, user, now) {
    has_ended(game, move.turn_number)
  }

  claim if after_move(was, user, move, now) returns _ { not has_ended(was, move.turn_number) }
  claim if after_autoplay(was, user, move, now) returns _ { not has_ended(was, move.turn_number) }
}

spec fn has_ended(game: Game, turn_number: Int) -> Bool {
  game.turn is some(turn)
    and (turn.number > turn_number or (turn.number == turn_number and turn.is_paused))
}

spec fn records(play: Play, move: Move, start: Int, now: Moment) -> Bool {
  play.entry.word == move.word
    and play.entry.slice?.line == move.slice
    and play.entry.strip_version == move.strip_version
    and play.entry.start == start
    and play.entry.at == now
    and play.word_dispute is none
    and play.slice_dispute is none
}

fn claimed_slice(line: Line, strip: Str, new_from: Int) -> Slice {
  if line.flaw(strip, new_from) is some(flaw) { fail calls.invalid(flaw.message) }
  Slice { line, word: line.spell(strip) }
}
