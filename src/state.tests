// These tests break each rule in `State.rules` on purpose. The mutations never do, so nothing else
// would notice if a rule were weakened or removed.
import ./game { fresh }

fn may_name_ann(user_id: Str, role: Role) -> Bool {
  before = State {}
  var after = copy before, tx = saved_state.fake_tx(user_id, Moment.epoch(), role.rank())
  after.names.put("ann", "Ann")
  saved_state.run_rules(before, after, edit tx)
  tx.broken_rule is none
}

test "only staff can set someone else's name" {
  expect may_name_ann("ann", :member) and may_name_ann("bo", :staff)
  expect not may_name_ann("bo", :member)
}

test "people choose only their own reminders" {
  before = State {}
  var after = copy before
  after.reminder_choices.put("ann", false)
  expect first_broken(before, after, "ann", Moment.epoch()) is none
  expect first_broken(before, after, "bo", Moment.epoch())
    == "people choose only their own reminders"
}

// Returns the name of the first rule that's broken if `user_id` replaces one game with another.
// `earlier` is saved beside it, under the id "earlier".
pub fn broken_rule(
  user_id: Str,
  was: Game?,
  game: Game?,
  now: Moment = Moment.epoch(),
  earlier: Game? = none,
) -> Text? {
  var before = State {}
  if earlier is some(row) { before.save("earlier", row) }
  if was is some(row) { before.save("1", row) }
  var after = copy before
  if game is some(row) { after.save("1", row) } else { after.games.remove("1") }
  first_broken(before, after, user_id, now)
}

fn first_broken(before: State, after: State, user_id: Str, now: Moment) -> Text? {
  var tx = saved_state.fake_tx(user_id, now)
  saved_state.run_rules(before, after, edit tx)
  tx.broken_rule.map(rule => "{rule.text()}")
}

test "a game's row is owned by its id, or its players couldn't open it" {
  before = State {}
  var after = copy before
  after.games.put("1", Private("ann", fresh()))
  expect first_broken(before, after, "ann", Moment.epoch()) == "a game's row is owned by its id"
}

test "nobody adds a game past their limit of games, but someone who is past it can remove one" {
  count = each(9999, 10_000, 10_002)
  var before = State {}
  for number in 0..count { before.add("{number}", fresh(invitation: "{number}")) }

  var more = copy before, fewer = copy before
  more.add("new", fresh(invitation: "new"))
  fewer.games.remove("0")
  expect first_broken(before, more, "ann", Moment.epoch())
    == if count == 9999 { none } else { "nobody adds a game past their limit of games" }
  expect first_broken(before, fewer, "ann", Moment.epoch()) is none
}
