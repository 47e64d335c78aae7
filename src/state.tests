// These tests break the two rules that are written in state.stet itself. Each of the *_rules.stet
// files has tests of its own.
import ./helpers/changes { at_stage, broken_by_edit, broken_rule }

test "only staff can set someone else's name" {
  expect broken_rule(State {}, "ann", db => db.names.put("ann", "Ann")) is none
  expect broken_rule(State {}, "bo", Role.staff.rank(), db => db.names.put("ann", "Ann")) is none
  expect broken_rule(State {}, "bo", db => db.names.put("ann", "Ann"))
    == "only staff can set someone else's name"
}

test "nobody has two seats" {
  expect broken_by_edit(at_stage(:gathering), "bo", it => it.delegates.push(copy it.delegates[1]))
    == "nobody has two seats"
}
