// These tests break each rule on purpose. The mutations never do, so nothing else would notice if a
// rule were weakened or removed.
import ./helpers/changes { at_stage, broken_by_edit, put_response }
import ./helpers/samples { first_turn }
import ./rulings { Speech }
import ./summit { Stage }

const now = Moment.epoch()  // when `broken_by_edit` makes its change
const answered = Stage.responding(Speech { turn: first_turn, answer: "hat" })

fn after_waiting(time: Duration, stage: Stage) -> State {
  var db = at_stage(stage)
  _ = db.summits.update("S", it => { it.stage_began_at = now - time })
  db
}

test "each word and answer starts a wait, which is never restarted" {
  rule = "each word and answer starts a wait, which is never restarted"
  db = after_waiting(2m, :translating(first_turn))
  expect broken_by_edit(db, "ann", it => it.move_to(answered, now)) is none
  expect broken_by_edit(db, "ann", it => it.move_to(answered, now - 1ms)) == rule
  expect broken_by_edit(db, "ann", it => { it.stage = answered }) == rule

  moved = each(some(now), some(now - 5m), none)
  expect broken_by_edit(after_waiting(2m, answered), "ann", it => { it.stage_began_at = moved })
    == rule
}

test "nobody is put out until they've been awaited for five minutes" {
  rule = "nobody is put out until they've been awaited for five minutes"
  expect broken_by_edit(after_waiting(5m - 1ms, answered), "ann", it => it.put_out("bo")) == rule

  var db = after_waiting(5m, answered)
  expect broken_by_edit(db, "ann", it => it.put_out("bo")) is none
  put_response(edit db, "bo", :accept)
  expect broken_by_edit(db, "ann", it => it.put_out("bo")) == rule
  expect broken_by_edit(db, "bo", it => it.put_out("ann")) == rule
}

test "a wait that has no time can't be backdated or cut short" {
  var db = at_stage(answered)
  _ = db.summits.update("S", it => { it.stage_began_at = none })
  expect broken_by_edit(db, "", it => { it.stage_began_at = now }) is none
  expect broken_by_edit(db, "", it => { it.stage_began_at = now - 5m })
    == "each word and answer starts a wait, which is never restarted"
  expect broken_by_edit(db, "ann", it => it.put_out("bo"))
    == "nobody is put out until they've been awaited for five minutes"
}

test "only someone who is kept waiting puts anyone out" {
  user_id = each("bo", "cy", "mal")
  expect broken_by_edit(after_waiting(5m, answered), user_id, it => it.put_out("bo"))
    == "only someone who is kept waiting puts anyone out"
}
