// A player disputes a word or a slice, and the host settles it.
import calls
import server/backend { Tx, User }
import ./access
import ./game { Game, Turn }
import ./plays { Dispute, Part, Play, Ruling }
import ./state { State }

// `number` is the play's place in its game, from 0. Plays are never removed, so it always means the
// same one.
export mutation raise(user: User, edit db: State, edit tx: Tx, id: Text, number: Int, part: Part) {
  var game = access.game(db, user, id, :play)
  play = numbered_play(game, number)
  if access.dispute_refusal(game, play, part, user, tx.now) is some(reason) {
    fail calls.forbidden(reason)
  }

  game.plays[number] = play.with_dispute(part, Dispute { raised_by: user.id })
  db.save(id, game)
}

export mutation settle(
  user: User,
  edit db: State,
  edit tx: Tx,
  id: Text,
  number: Int,
  part: Part,
  ruling: Ruling,
) {
  var game = access.game(db, user, id, :settle)
  play = numbered_play(game, number)
  dispute = play.dispute(part) else fail calls.invalid("Nobody has disputed that.")
  if not play.awaits_ruling(part) { fail calls.invalid("That dispute has already been settled.") }
  if game.is_final(tx.now) {
    fail calls.invalid("The result is final, so that dispute has lapsed.")
  }

  game.plays[number] = play.with_dispute(part, Dispute { ..dispute, ruling })
  if part is :word and ruling is :struck and game.ends_with(number) {
    peel(edit game, number, tx.now)
  }

  db.save(id, game)
}

// Takes a play's letters off the end of the strip. The next player has to think again, so their
// turn's clock starts over.
fn peel(edit game: Game, number: Int, now: Moment) {
  game.plays[number].is_peeled = true
  game.strip.truncate(game.plays[number].entry.start)
  game.strip_version += 1
  if edit game.turn is some(turn) { turn.since = now }
}

fn numbered_play(game: Game, number: Int) -> Play {
  game.plays.get(number) else fail calls.not_found("That word hasn't been played.")
}
