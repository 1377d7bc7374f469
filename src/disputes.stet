// A player disputes a word or a slice, and the host settles it.
import calls
import server/backend { Tx, User }
import ./access
import ./game { Game, time_to_remind }
import ./game_rules { is_lawful }
import ./plays { Dispute, Part, Play, Ruling }
import ./state { State }
import ./turns { Move, after_move }

// `number` is the play's place in its game, from 0. Plays are never removed, so it always means the
// same one.
export mutation raise(user: User, edit db: State, edit tx: Tx, id: Text, number: Int, part: Part) {
  spec saved = access.as_player(old db, user, id)
  claim succeeds
    == (saved is some(was) and after_dispute(was, user.id, number, part, tx.now) succeeds)
  claim if succeeds and saved is some(was) {
    db.holds(id, after_dispute(was, user.id, number, part, tx.now))
      and db.games.differs_only_at(old db.games, id)
  }

  game = access.game(db, user, id, :play)
  db.save(id, after_dispute(game, user.id, number, part, tx.now))
}

export mutation settle(
  user: User,
  edit db: State,
  edit tx: Tx,
  id: Text,
  number: Int,
  part: Part,
  ruling: Ruling,
) {
  spec saved = access.as_host(old db, user, id)
  claim succeeds
    == (saved is some(was) and after_ruling(was, number, part, ruling, tx.now) succeeds)
  claim if succeeds and saved is some(was) {
    db.holds(id, after_ruling(was, number, part, ruling, tx.now))
      and db.games.differs_only_at(old db.games, id)
  }

  game = access.game(db, user, id, :settle)
  db.save(id, after_ruling(game, number, part, ruling, tx.now))
}

fn after_dispute(game: Game, player: Str, number: Int, part: Part, now: Moment) -> Game {
  proved require game.players.has(player)
  claim succeeds == may_dispute(game, player, number, part, now)
  claim if succeeds { is_lawful(game, result, player, now) }

  // It's saved in the player's name, and play goes on with the same letters and points.
  claim if succeeds {
    differs_in_one_dispute(game, result, number, part)
      and result.plays[number].dispute(part) == Dispute { raised_by: player }
      and result.plays[number].points() == game.plays[number].points()
      and peels_nothing(game, result, number)
  }

  play = numbered_play(game, number)
  if access.dispute_refusal(game, play, part, player, now) is some(reason) {
    fail calls.forbidden(reason)
  }

  var disputed = game
  disputed.plays[number] = play.with_dispute(part, Dispute { raised_by: player })
  disputed
}

spec fn may_dispute(game: Game, player: Str, number: Int, part: Part, now: Moment) -> Bool {
  game.plays.get(number) is some(play)
    and play.entry.player != player
    and play.word_dispute?.ruling != :struck
    and (if part is :word { play.word_dispute is none })
    and (if part is :slice { play.entry.slice is not none and play.slice_dispute is none })
    and not game.is_final(now)
}

fn after_ruling(game: Game, number: Int, part: Part, ruling: Ruling, now: Moment) -> Game {
  claim succeeds == is_open(game, number, part, now)
  claim if succeeds { is_lawful(game, result, game.host, now) }
  claim if succeeds {
    differs_in_one_dispute(game, result, number, part)
      and result.plays[number].dispute(part) is some(settled)
      and settled.ruling == ruling
      and settled.raised_by == game.plays[number].dispute(part)?.raised_by
  }

  // The turn keeps all of its points, or loses them all.
  claim if succeeds {
    result.plays[number].points() == if ruling is :stands { game.plays[number].points() } else { 0 }
  }

  // Only a word that's struck out at the end of the strip is peeled off.
  claim if succeeds {
    if part is :word and ruling is :struck and game.ends_with(number) {
      peels_off(game, result, number, now)
    } else {
      peels_nothing(game, result, number)
    }
  }

  play = numbered_play(game, number)
  dispute = play.dispute(part) else fail calls.invalid("Nobody has disputed that.")
  if not play.awaits_ruling(part) { fail calls.invalid("That dispute has already been settled.") }
  if game.is_final(now) {
    fail calls.invalid("The result is final, so that dispute has lapsed.")
  }

  var ruled = game
  ruled.plays[number] = play.with_dispute(part, Dispute { ..dispute, ruling })
  if part is :word and ruling is :struck and game.ends_with(number) {
    peel(edit ruled, number, now)
  }

  ruled
}

spec fn is_open(game: Game, number: Int, part: Part, now: Moment) -> Bool {
  game.plays.get(number) is some(play)
    and play.dispute(part) is some(dispute)
    and dispute.ruling is none
    and play.word_dispute?.ruling != :struck
    and not game.is_final(now)
}

// The players, the other plays, and the rest of this play are as they were.
spec fn differs_in_one_dispute(was: Game, game: Game, number: Int, part: Part) -> Bool {
  game.has_setup_of(was)
    and game.sitting_out == was.sitting_out
    and game.missed == was.missed
    and 0 <= number < was.plays.size
    and game.plays.size == was.plays.size
    and game.plays[number].entry == was.plays[number].entry
    and (part is :word or game.plays[number].word_dispute == was.plays[number].word_dispute)
    and (part is :slice or game.plays[number].slice_dispute == was.plays[number].slice_dispute)
    and every other in 0..was.plays.size {
      other == number or game.plays[other] == was.plays[other]
    }
}

spec fn peels_nothing(was: Game, game: Game, number: Int) -> Bool {
  game.plays.get(number)?.is_peeled == false
    and game.strip == was.strip
    and game.strip_version == was.strip_version
    and game.turn == was.turn
}

spec fn peels_off(was: Game, game: Game, number: Int, now: Moment) -> Bool {
  game.plays.get(number) is some(play)
    and play.is_peeled
    and game.strip.bytes == was.strip.bytes[..min(play.entry.start, was.strip.size)]
    and game.strip_version == was.strip_version + 1
    and game.turn?.number == was.turn?.number
    and game.turn?.is_paused == was.turn?.is_paused
    and (if game.turn is some(turn) {
      turn.since == if was.is_out_of_time(now) or was.is_paused() { was.turn?.since } else { now }
    })
}

// Peeling takes off just the letters that the word added, even if it was trimmed.
pub proof fn peeling_undoes_a_word(
  game: Game,
  player: Text,
  doubter: Text,
  move: Move,
  now: Moment,
) {
  require game.players.has(doubter)
  claim if after_move(game, player, move, now) returns played
      and after_dispute(played, doubter, game.plays.size, :word, now) returns disputed
      and after_ruling(disputed, game.plays.size, :word, :struck, now) returns peeled {
    peeled.strip == game.strip and peeled.strip_version > played.strip_version
  }
}

// Takes a play's letters off the end of the strip. The next player has to think again, so their
// turn's clock starts over, unless their time is already up. A pause that has begun goes on.
fn peel(edit game: Game, number: Int, now: Moment) {
  restarts = not game.is_out_of_time(now) and not game.is_paused()
  if restarts and edit game.turn is some(turn) { turn.since = now }

  // Nobody was up while the tray was full, so that turn only begins now.
  if game.is_full() and edit game.turn is some(turn) { turn.remind_at = now + time_to_remind }
  game.plays[number].is_peeled = true
  game.strip.truncate(game.plays[number].entry.start)
  game.strip_version += 1
}

fn numbered_play(game: Game, number: Int) -> Play {
  game.plays.get(number) else fail calls.not_found("That word hasn't been played.")
}
