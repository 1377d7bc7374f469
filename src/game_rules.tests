// Each test makes a change that no mutation would, and expects the rule about it to refuse.
import ../share/recipe { Recipe, TurnClock }
import ../share/slicing { Line }
import ../share/words { Word }
import ./game { Turn, fresh, gathering, started }
import ./plays { Part, Ruling, Slice }
import ./scenes { be, he, oar }
import ./state { broken_rule }
import ./turns { Move, after_move }

fn breaks(rule: Str, user: Str, was: Game?, game: Game?, now: Moment = Moment.epoch()) -> Bool {
  broken_rule(user, was, game, now) is some(name) and name.contains(rule)
}

test "only its host adds a game, or deletes an unfinished one" {
  expect broken_rule("ann", none, fresh()) is none
  expect breaks("host adds", "bo", none, fresh())
  expect breaks("host adds", "ann", none, gathering())
  expect breaks("host adds", "ann", none, Game { ..fresh(), turn: started().turn })
  expect broken_rule("ann", started(), none) is none
  expect breaks("host adds", "bo", started(), none)
  expect breaks("host adds", "ann", Game { ..started(), strip: "A".repeat(49) }, none)
}

test "a new game has no plays, and no letters but its filling" {
  expect breaks("host adds", "ann", none, Game { ..fresh(), plays: toast().plays })
  expect breaks("host adds", "ann", none, Game { ..fresh(), strip: toast().strip })
}

test "only a finished game's host adds its rematch, and only with those who took part" {
  rematch = Game { ..gathering(), invitation: "another", follows: "earlier", awaited: ["bo"] }
  expect broken_rule("ann", none, rematch, earlier: filled()) is none

  alone = Game { ..rematch, players: ["ann"], awaited: [] }
  unfair: List<(Game, Game?)> = [
    (Game { ..rematch, players: ["ann", "cy"], awaited: ["cy"] }, filled()),
    (Game { ..rematch, host: "bo", players: ["bo"], awaited: [] }, filled()),
    (rematch, edited(filled(), it => { it.plays.retain(play => play.entry.player == "ann") })),
    (rematch, dough()),
    (alone, none),
  ]

  for (game, earlier) in unfair {
    expect broken_rule(game.host, none, game, earlier: earlier)?.contains("host adds") == true
  }
}

test "an outsider can only seat themselves" {
  with_cy = Game { ..gathering(), players: ["ann", "bo", "cy"] }
  expect broken_rule("cy", gathering(), with_cy) is none
  expect breaks("its players change", "mal", gathering(), with_cy)
  expect breaks("its players change", "cy", gathering(), Game { ..with_cy, invitation: "mine" })
}

test "a game keeps its host, its recipe and its starting players" {
  recipe = Recipe { ..started().recipe, tray: :party }
  expect breaks("keeps its host", "ann", started(), Game { ..started(), recipe })
  expect breaks("keeps its host", "ann", started(), Game { ..started(), host: "bo" })
  expect breaks("keeps its host", "ann", started(), Game { ..started(), players: ["bo", "ann"] })
  expect breaks("keeps its host", "ann", started(), gathering())
  expect breaks("keeps its host", "ann", started(), Game { ..started(), follows: "earlier" })
}

test "only the host starts a game or removes a player" {
  with_cy = Game { ..gathering(), players: ["ann", "bo", "cy"] }
  expect broken_rule("cy", with_cy, gathering()) is none
  expect broken_rule("ann", with_cy, Game { ..gathering(), invitation: "another" }) is none
  expect breaks("host starts", "bo", with_cy, gathering())
  expect breaks("host starts", "bo", gathering(), started())
}

test "people seat only themselves, in the last seat" {
  with_cy = Game { ..gathering(), players: ["ann", "bo", "cy"] }
  user = each("ann", "bo")
  expect breaks("seat only", user, gathering(), with_cy)
  expect breaks("seat only", user, with_cy, Game { ..with_cy, players: ["bo", "ann", "cy"] })
  expect breaks("seat only", "bo", with_cy, Game { ..with_cy, players: ["cy", "ann"] })
}

test "a game starts at its first turn, with the two or more who had seats" {
  expect broken_rule("ann", gathering(), started()) is none
  (alone, started_alone) =
    (Game { ..gathering(), players: ["ann"] }, Game { ..started(), players: ["ann"] })
  expect breaks("a game starts", "ann", alone, started_alone)
  expect breaks("a game starts", "ann", Game { ..alone, players: ["ann", "bo", "cy"] }, started())
  expect breaks("a game starts", "ann", gathering(), Game { ..started(), turn: toast().turn })
}

// Ann's rematch, in which Bo and Cy have seats.
fn awaiting(awaited: List<Text>) -> Game {
  players: List<Text> = ["ann", "bo", "cy"]
  Game { ..gathering(), players, invitation: "another", follows: "earlier", awaited }
}

test "a rematch begins with every guest awaited" {
  earlier = filled(Game { ..started(), players: ["ann", "bo", "cy"] })
  expect broken_rule("ann", none, awaiting(["bo", "cy"]), earlier: earlier) is none
  for rematch in [awaiting([]), awaiting(["bo"]), awaiting(["cy"])] {
    expect broken_rule("ann", none, rematch, earlier: earlier)?.contains("host adds") == true
  }
}

test "only a guest accepts their seat, and only once" {
  (both, only_cy) = (awaiting(["bo", "cy"]), awaiting(["cy"]))
  expect broken_rule("bo", both, only_cy) is none
  expect breaks("guest accepts", each("ann", "cy"), both, only_cy)
  expect breaks("guest accepts", "bo", both, awaiting([]))
  expect breaks("guest accepts", "di", both, Game { ..only_cy, players: both.players + ["di"] })
  expect breaks("guest accepts", "ann", only_cy, both)
}

test "a game doesn't start until everyone has accepted" {
  turn = started().turn
  expect broken_rule("ann", awaiting([]), Game { ..awaiting([]), turn }) is none
  expect breaks("everyone has accepted", "ann", awaiting(["cy"]), Game { ..awaiting(["cy"]), turn })
  expect breaks("guest accepts", "ann", awaiting(["cy"]), Game { ..awaiting([]), turn })
}

test "only the host replaces the invitation, and has to when they remove a player" {
  with_cy = Game { ..gathering(), players: ["ann", "bo", "cy"] }
  expect breaks("host starts", "bo", with_cy, Game { ..with_cy, invitation: "mine" })
  expect breaks("invitation stops", "ann", with_cy, gathering())
}

fn after_word(game: Game, word: Word, slice: Line? = none) -> Game {
  move = Move {
    turn_number: game.turn?.number else 0,
    strip_version: game.strip_version,
    word,
    slice,
  }

  after_move(game, game.player_up() else panic("it's over"), move, Moment.epoch())
}

fn toast() -> Game { after_word(started(), "TOAST", oar) }
fn dough() -> Game { after_word(toast(), "DOUGH", he) }

fn filled(take game: Game = started()) -> Game {
  while not game.is_full() { game = after_word(game, "GINGERBREAD") }
  game
}

fn edited(take game: Game, make_edit: fn(edit Game)) -> Game {
  make_edit(edit game)
  game
}

fn with_dispute(game: Game, part: Part, dispute: Dispute) -> Game {
  edited(game, it => { it.plays[0] = it.plays[0].with_dispute(part, dispute) })
}

// Bo has disputed Ann's first word.
fn disputed(game: Game, ruling: Ruling? = none) -> Game {
  with_dispute(game, :word, Dispute { raised_by: "bo", ruling })
}

test "a turn is never rewritten" {
  expect broken_rule("bo", toast(), dough()) is none
  expect breaks("rewritten", "ann", dough(), toast())
  expect breaks("rewritten", "ann", started(), dough())
  expect breaks(
    "rewritten",
    "ann",
    dough(),
    edited(dough(), it => { it.plays[1].entry.slice = none }),
  )
}

test "a game doesn't grow past its limit of words, but a longer one can still change" {
  var long = toast()
  long.plays = List.filled(each(200, 201), long.plays[0])
  longer = Game { ..dough(), plays: long.plays + dough().plays[1..] }
  expect breaks("limit of words", "bo", long, longer)
  expect broken_rule("bo", long, disputed(long)) is none
}

test "no word is written against an older strip" {
  stale = edited(dough(), it => { it.plays[1].entry.strip_version = 0 })
  expect breaks("older strip", "bo", toast(), stale)
  expect breaks("older strip", "bo", toast(), Game { ..dough(), strip_version: 1 })
}

test "nobody gets a fair word refused, by raising the version of a strip that hasn't changed" {
  expect breaks("older strip", "ann", toast(), Game { ..toast(), strip_version: 2 })
}

test "players add their own words, in turn" {
  as_anns = edited(dough(), it => { it.plays[1].entry.player = "ann" })
  expect breaks("in turn", "ann", toast(), dough())
  expect breaks("in turn", each("ann", "bo"), toast(), as_anns)
  expect breaks("in turn", "bo", toast(), Game { ..dough(), turn: toast().turn })
}

fn ids(players: [Text]) -> Set<Text> { Set.of(players) }

test "for a day, only its player ends a turn" {
  passed = Game { ..started(), turn: toast().turn }
  expect broken_rule("ann", started(), passed) is none
  expect breaks("ends a turn", "bo", started(), passed, Moment.epoch() + 23h)
  next_day = Moment.epoch() + 24h
  skipped = Game { ..with_turn_since(passed, next_day), missed: ids(["ann"]) }
  expect broken_rule("bo", started(), skipped, next_day) is none
  expect breaks("go round", "ann", started(), Game { ..started(), turn: dough().turn })
}

test "the host waits a whole day too, to end another's turn" {
  skipped = Game { ..toast(), turn: dough().turn, missed: ids(["bo"]) }
  (too_soon, next_day) = (Moment.epoch() + 24h - 1ms, Moment.epoch() + 24h)
  expect breaks("ends a turn", "ann", toast(), with_turn_since(skipped, too_soon), too_soon)
  expect broken_rule("ann", toast(), with_turn_since(skipped, next_day), next_day) is none
}

fn timed(game: Game, clock: TurnClock = :three_minutes) -> Game {
  Game { ..game, recipe: Recipe { ..game.recipe, clock } }
}

test "the server ends a turn only once its time is up, and changes nothing else" {
  (clock, limit) = each((TurnClock.three_minutes, 3m), (TurnClock.one_day, 24h))
  (game, due) = (timed(toast(), clock), Moment.epoch() + limit)
  (early, ran_out) =
    (game.with_turn_ended(:timeout, due - 1ms), game.with_turn_ended(:timeout, due))
  expect broken_rule(the_server, game, ran_out, due) is none
  expect breaks("its players change", the_server, game, early, due - 1ms)
  expect breaks("ends a turn", "ann", game, early, due - 1ms)
  expect breaks("runs out", "bo", game, early, due - 1ms)
  expect breaks("its players change", "mal", game, ran_out, due)
  expect breaks("its players change", the_server, game, disputed(ran_out), due)
  expect breaks(
    "its players change",
    the_server,
    toast(),
    toast().with_turn_ended(:timeout, due),
    due,
  )
}

test "once its time is up, a turn isn't played, passed, skipped or restarted" {
  (game, due) = (timed(toast()), Moment.epoch() + 3m)
  ran_out = game.with_turn_ended(:timeout, due)
  expect breaks("runs out", "bo", game, Game { ..timed(dough()), turn: ran_out.turn }, due)
  expect breaks("runs out", "bo", game, game.with_turn_ended(:pass, due), due)
  expect breaks("runs out", "ann", game, game.with_turn_ended(:skip, due), due)
  expect broken_rule("ann", disputed(game), timed(peeled()), due) is none
  expect breaks("true time", "ann", disputed(game), with_turn_since(timed(peeled()), due), due)
}

test "no turn ends once the tray is full" {
  turn = filled().turn?.next(:skip, Moment.epoch())
  expect breaks("ends a turn", "ann", filled(), Game { ..filled(), turn })
}

fn with_turn_since(game: Game, since: Moment) -> Game {
  Game { ..game, turn: game.turn.map(turn => Turn { ..turn, since }) }
}

test "nobody moves the present turn's clock" {
  now = Moment.epoch() + 1h
  moved = with_turn_since(started(), each(now - 48h, now))
  expect breaks("true time", each("ann", "bo"), started(), moved, now)
}

test "the start, a new turn and a peeling each set the clock to the present" {
  passed = Game { ..started(), turn: toast().turn }
  now = Moment.epoch() + 48h
  changes = [(gathering(), started()), (started(), passed), (disputed(toast()), peeled())]
  for (was, changed) in changes {
    expect broken_rule("ann", was, with_turn_since(changed, now), now) is none
    expect breaks("true time", "ann", was, changed, now)
    expect breaks("true time", "ann", was, with_turn_since(changed, now + 48h), now)
  }
}

// The last word's time decides when the result is final.
test "a word isn't dated earlier or later than it was played" {
  at = each(Moment.epoch() - 24h, Moment.epoch() + 24h)
  expect breaks("true time", "bo", toast(), edited(dough(), it => { it.plays[1].entry.at = at }))
}

test "a slice is a line across the coils with a new letter" {
  slice = each(
    Slice { line: oar, word: "OAR" },
    Slice { line: be, word: "BE" },
    Slice { line: he, word: "HI" },
  )
  expect breaks(
    "a slice is",
    "bo",
    toast(),
    edited(dough(), it => { it.plays[1].entry.slice = slice }),
  )
}

test "letters never move or change" {
  expect breaks("letters never", "bo", toast(), Game { ..dough(), strip: "RASPBERRYROASTDOUGH" })
  expect breaks("letters never", "ann", toast(), Game {
    ..toast(),
    strip: "RASPBERRY",
    strip_version: 2,
  })

  var from_the_middle = Game { ..disputed(dough(), :struck), strip: "RASPBERRY", strip_version: 3 }
  from_the_middle.plays[0].is_peeled = true
  expect breaks("letters never", "ann", disputed(dough()), from_the_middle)
}

// Ann's first word has been struck out and peeled off.
fn peeled() -> Game {
  edited(disputed(toast(), :struck), it => {
    it.plays[0].is_peeled = true
    (it.strip, it.strip_version) = ("RASPBERRY", 2)
  })
}

test "a word that's struck out at the end of the strip has to be peeled off" {
  open = disputed(toast())
  expect broken_rule("ann", open, peeled()) is none
  expect breaks("is peeled", "ann", open, disputed(toast(), :struck))
  expect breaks("is peeled", "ann", open, Game { ..peeled(), strip: toast().strip })
  expect breaks("letters never", "ann", open, Game { ..peeled(), strip: "RASPBERRYT" })
}

test "no other word is marked as peeled, and a peeled word stays so" {
  struck = disputed(dough(), :struck)
  marked = edited(struck, it => { it.plays[0].is_peeled = true })
  expect breaks("is peeled", each("ann", "bo"), struck, marked)
  expect breaks("is peeled", "ann", disputed(dough()), marked)

  unmarked = edited(peeled(), it => { it.plays[0].is_peeled = false })
  expect breaks("is peeled", "ann", peeled(), unmarked)
}

test "nobody disputes their own turn, or the slice of a word that's been struck out" {
  (by_ann, by_bo) = (Dispute { raised_by: "ann" }, Dispute { raised_by: "bo" })
  part = each(Part.word, :slice)
  expect breaks("a dispute is", "ann", dough(), with_dispute(dough(), part, by_ann))

  struck = disputed(dough(), :struck)
  lapsed = with_dispute(struck, :slice, by_bo)
  settled = with_dispute(struck, :slice, Dispute { ..by_bo, ruling: :stands })
  expect breaks("a dispute is", "bo", struck, lapsed)
  expect breaks("a dispute is", "ann", lapsed, settled)
}

test "only the host settles a dispute, and only once" {
  (open, struck) = (disputed(dough()), disputed(dough(), :struck))
  expect broken_rule("bo", dough(), open) is none and broken_rule("ann", open, struck) is none
  expect breaks("host settles", "ann", dough(), open)
  expect breaks("host settles", "ann", dough(), struck)
  expect breaks("host settles", "bo", open, struck)
  expect breaks("host settles", "ann", open, dough())
  expect breaks("host settles", "ann", struck, disputed(dough(), :stands))

  slice_struck = edited(dough(), it => { it.plays[0].slice_dispute = struck.plays[0].word_dispute })
  expect breaks("host settles", "bo", dough(), slice_struck)
}

test "a final result never changes" {
  full = filled()
  expect broken_rule("bo", full, disputed(full), Moment.epoch() + 23h) is none
  expect breaks("final result", "bo", full, disputed(full), Moment.epoch() + 24h)
}

// Ann, Bo and Cy are playing.
fn trio(number: Size, sitting_out: [Text] = [], missed: [Text] = []) -> Game {
  Game {
    ..started(),
    players: ["ann", "bo", "cy"],
    turn: Turn { number, since: Moment.epoch() },
    sitting_out: ids(sitting_out),
    missed: ids(missed),
  }
}

fn paused(game: Game) -> Game {
  Game { ..game, turn: game.turn.map(turn => Turn { ..turn, is_paused: true }) }
}

test "turns go round those who aren't sitting out" {
  expect broken_rule("ann", trio(0, ["bo"]), trio(2, ["bo"])) is none
  expect breaks("go round", "ann", trio(0, ["bo"]), trio(1, ["bo"]))
  expect breaks("go round", "ann", trio(0), trio(2))
  expect breaks("go round", "bo", trio(1), trio(0))
  expect breaks("go round", "ann", trio(0), trio(0, ["ann"]))
  expect breaks("go round", "ann", trio(0, ["bo"]), paused(trio(0, ["bo"])))
  expect breaks("go round", "cy", paused(trio(0, ["bo", "cy"])), paused(trio(0, ["bo"])))
  expect breaks("go round", "ann", paused(trio(0, ["bo", "cy"])), trio(0, ["bo", "cy"]))
}

test "nobody gets two turns running without a day's pause, or without asking" {
  (alone, again) = (trio(0, ["bo", "cy"]), trio(3, ["bo", "cy"]))
  (too_soon, next_day) = (Moment.epoch() + 24h - 1ms, Moment.epoch() + 24h)
  expect broken_rule("ann", alone, paused(alone)) is none
  expect broken_rule("ann", paused(alone), with_turn_since(again, next_day), next_day) is none
  expect breaks("two turns", "ann", paused(alone), with_turn_since(again, too_soon), too_soon)
  expect breaks("two turns", "ann", alone, with_turn_since(again, next_day), next_day)
  expect breaks("two turns", "bo", paused(alone), with_turn_since(again, next_day), next_day)
}

test "nobody sits another out or brings them back, or sits out while there are no turns" {
  (present, away) = (trio(0), trio(0, ["bo"]))
  expect broken_rule("bo", present, away) is none and broken_rule("bo", away, present) is none
  expect breaks("sits out", "ann", present, away) and breaks("sits out", "ann", away, present)
  expect breaks("sits out", "bo", filled(), Game { ..filled(), sitting_out: ids(["bo"]) })
  expect breaks("go round", "bo", gathering(), Game { ..gathering(), sitting_out: ids(["bo"]) })

  expect breaks("host adds", "ann", none, Game { ..fresh(), sitting_out: ids(["bo"]) })
  expect breaks("host adds", "ann", none, Game { ..fresh(), missed: ids(["bo"]) })
}

test "it takes two missed turns in a row to sit someone out" {
  now = Moment.epoch() + 24h
  (warned, out) = (
    with_turn_since(trio(1, missed: ["ann"]), now),
    with_turn_since(trio(1, ["ann"], ["ann"]), now),
  )
  expect broken_rule("bo", trio(0), warned, now) is none
  expect broken_rule("bo", trio(0, missed: ["ann"]), out, now) is none
  expect breaks("sits out", "bo", trio(0), out, now)
  expect breaks("sits out", "bo", trio(0, missed: ["ann"]), warned, now)

  expect breaks("in a row", "bo", trio(0), trio(0, missed: ["ann"]))
  expect breaks("in a row", "ann", trio(0, missed: ["ann"]), trio(0))
  expect breaks("in a row", "ann", trio(0, missed: ["ann"]), trio(1, missed: ["ann"]))
  expect breaks("in a row", "ann", gathering(), Game { ..gathering(), missed: ids(["cy"]) })
}

test "only the server takes a turn's reminder, when it's due, and a peeling brings no other" {
  due = Moment.epoch() + 1h
  reminded = Game { ..toast(), turn: toast().turn.map(turn => Turn { ..turn, remind_at: none }) }
  expect broken_rule(the_server, toast(), reminded, due) is none
  expect breaks("its players change", the_server, toast(), reminded, due - 1ms)
  expect breaks("one reminder", "ann", toast(), reminded, due)
  expect breaks("one reminder", "ann", disputed(reminded), with_turn_since(peeled(), due), due)
}
