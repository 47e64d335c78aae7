// These tests break each rule on purpose. The mutations never do, so nothing else would notice if a
// rule were weakened or removed.
import ./helpers/changes { at_stage, broken_by_edit, broken_rule }
import ./helpers/samples { first_turn, gathering }

test "a summit is only added or removed by its host, before it begins" {
  rule = "a summit is only added or removed by its host, before it begins"
  expect broken_rule(State {}, "ann", db => db.summits.put("S", gathering(["ann"]))) is none
  expect broken_rule(State {}, "bo", db => db.summits.put("S", gathering(["ann"]))) == rule
  expect broken_rule(State {}, "ann", db => db.summits.put("S", gathering(["ann", "bo"]))) == rule
  expect broken_rule(at_stage(:gathering), "bo", db => db.summits.remove("S")) == rule
  expect broken_rule(at_stage(:translating(first_turn)), "ann", db => db.summits.remove("S"))
    == rule
}

test "only the host runs a summit" {
  (rule, lobby) = ("only the host runs a summit", at_stage(:gathering))
  expect broken_by_edit(lobby, "bo", it => { it.host_id = "bo" }) == rule
  expect broken_by_edit(lobby, "bo", it => { it.terms.rounds = 5 }) == rule
  expect broken_by_edit(lobby, "bo", it => { it.stage = :translating(first_turn) }) == rule

  begun = at_stage(:translating(first_turn))
  expect broken_by_edit(begun, "bo", it => { it.stage = :over(:adjourned) }) == rule
}

test "only the host calls a rematch" {
  expect broken_rule(at_stage(:over(:completed)), "bo", db => db.rematches.put("S", "T"))
    == "only the host calls a rematch"
}

fn call_rematch(edit db: State, rounds: Int = 2) {
  var next = gathering(["ann"])
  next.terms.rounds = rounds
  db.summits.put("T", next)
  db.rematches.put("S", "T")
}

test "a rematch is a new summit on the terms of one that's over" {
  rule = "a rematch is a new summit on the terms of one that's over"
  expect broken_rule(at_stage(:gathering), "ann", db => call_rematch(edit db)) == rule

  var ended = at_stage(:over(:completed))
  expect broken_rule(ended, "ann", db => call_rematch(edit db)) is none
  expect broken_rule(ended, "ann", db => call_rematch(edit db, rounds: 5)) == rule

  // Its members would be handed the code of a summit that they weren't invited to.
  ended.summits.insert("T", gathering(["ann"]))
  expect broken_rule(ended, "ann", db => db.rematches.put("S", "T")) == rule
}

test "nobody is seated by someone else, or removed by another delegate" {
  rule = "delegates come and go by their own choice, unless removed or put out"
  expect broken_by_edit(at_stage(:gathering), "ann", it => { it.delegates[2].id = "di" }) == rule
  expect broken_by_edit(at_stage(:gathering), "bo", it => it.delegates.truncate(2)) == rule

  begun = at_stage(:translating(first_turn))
  expect broken_by_edit(begun, "ann", it => { it.delegates[1].has_left = true }) == rule
}

test "those whom the host removes are barred, and nobody else" {
  rule = "those whom the host removes are barred, and nobody else"
  var db = at_stage(:gathering)
  expect broken_by_edit(db, "ann", it => it.remove_and_bar("bo")) is none
  expect broken_by_edit(db, "ann", it => it.vacate_seat("bo")) == rule
  expect broken_by_edit(db, "bo", it => it.remove_and_bar("bo")) == rule
  expect broken_by_edit(db, "ann", it => it.removed_ids.push("di")) == rule

  bo = copy gathering(["ann", "bo"]).delegates[1]
  _ = db.summits.update("S", it => it.remove_and_bar("bo"))
  expect broken_by_edit(db, "ann", it => it.removed_ids.clear()) == rule
  expect broken_by_edit(db, "bo", it => it.delegates.push(bo)) == rule
}

test "not even the host can change the terms or the seats once a summit begins" {
  rule = "the terms and seats are fixed once a summit begins"
  begun = at_stage(:translating(first_turn))
  expect broken_by_edit(begun, "ann", it => { it.terms.rounds = 5 }) == rule
  expect broken_by_edit(begun, "ann", it => it.delegates.truncate(2)) == rule
  expect broken_by_edit(begun, "ann", it => { it.stage = :gathering }) == rule
}

test "nobody comes back after walking out" {
  var db = at_stage(:translating(first_turn))
  _ = db.summits.update("S", it => it.walk_out("bo"))
  expect broken_by_edit(db, "bo", it => { it.delegates[1].has_left = false })
    == "the terms and seats are fixed once a summit begins"
}
