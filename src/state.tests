// These tests break each rule in `State.rules` on purpose. The mutations never do, so nothing else
// would notice if a rule were weakened or removed.
import ./summit { gathering }

// Returns the name of the rule that stops `user_id` from making this edit, if any does.
fn broken_rule(before: State, user_id: Str, role: Int = 0, make_edit: fn(edit State)) -> Text? {
  var after = copy before, tx = saved_state.fake_tx(user_id, Moment.epoch(), role)
  make_edit(edit after)
  saved_state.run_rules(before, after, edit tx)
  tx.broken_rule.map(rule => "{rule.text()}")
}

test "only staff can set someone else's name" {
  expect broken_rule(State {}, "ann", db => db.names.put("ann", "Ann")) is none
  expect broken_rule(State {}, "bo", Role.staff.rank(), db => db.names.put("ann", "Ann")) is none
  expect broken_rule(State {}, "bo", db => db.names.put("ann", "Ann"))
    == "only staff can set someone else's name"
}

test "nobody is made a host by someone else" {
  expect broken_rule(State {}, "ann", db => db.summits.put("S", gathering(["ann"]))) is none
  expect broken_rule(State {}, "bo", db => db.summits.put("S", gathering([])))
    == "nobody is made a host by someone else"
}
