// These tests break each rule in `State.rules` on purpose. The mutations never do, so nothing else
// would notice if a rule were weakened or removed.

fn may_name_ann(user_id: Str, role: Role) -> Bool {
  before = State {}
  var after = copy before, tx = saved_state.fake_tx(user_id, Moment.epoch(), role.rank())
  after.names.put("ann", "Ann")
  saved_state.run_rules(before, after, edit tx)
  tx.broken_rule is none
}

test "only staff can set someone else's name" {
  expect may_name_ann("ann", :member) and may_name_ann("bo", :staff)
  expect not may_name_ann("bo", :member)
}

// Returns the name of the first rule that's broken if `user_id` replaces one game with another.
pub fn broken_rule(user_id: Str, was: Game?, now: Game?, time: Moment = Moment.epoch()) -> Text? {
  var before = State {}
  if was is some(game) { before.save("1", game) }
  var after = copy before, tx = saved_state.fake_tx(user_id, time)
  if now is some(game) { after.save("1", game) } else { after.games.remove("1") }
  saved_state.run_rules(before, after, edit tx)
  tx.broken_rule.map(rule => "{rule.text()}")
}
