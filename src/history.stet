// What players are shown of the words that have been played.
import server/backend { User }
import ./access
import ./account
import ./game { Game }
import ./plays { Dispute, Part, Play, Slice }
import ./state { State }

// A dispute has `lapsed` if the result became final first, or if its slice fell with its word.
pub type Outcome = open | stands | struck | lapsed

pub data DisputeView { key part: Part, raised_by: Text, outcome: Outcome }

pub data PlayView {
  key number: Int,
  seat: Int,
  player: Text,
  word: Text,
  start: Int,
  slice: Slice?,
  points: Int,
  is_peeled: Bool,
  is_at_end: Bool,
  disputes: List<DisputeView>,
  may_dispute: List<Part>,
}

pub fn describe(db: State, user: User, game: Game, number: Int, now: Moment) -> PlayView {
  play = game.plays[number]
  PlayView {
    number,
    seat: game.players.find(play.entry.player) else panic("only players add words"),
    player: account.name_of(db, play.entry.player),
    word: play.entry.word,
    start: play.entry.start,
    slice: play.entry.slice,
    points: play.points(),
    is_peeled: play.is_peeled,
    is_at_end: game.ends_with(number),
    disputes: Part.all.filter_map(part => describe_dispute(db, play, part, game.is_final(now))),
    may_dispute: Part.all.filter(
      part => access.dispute_refusal(game, play, part, user.id, now) is none
    ),
  }
}

fn describe_dispute(db: State, play: Play, part: Part, is_final: Bool) -> DisputeView? {
  dispute = try play.dispute(part)
  outcome: Outcome = match dispute.ruling {
    some(:stands) => :stands
    some(:struck) => :struck
    none => if play.awaits_ruling(part) and not is_final { :open } else { :lapsed }
  }

  DisputeView { part, raised_by: account.name_of(db, dispute.raised_by), outcome }
}
