// These tests break each rule on purpose, as state.tests does.
import ./deal_rules { begin_at, deal_for_three }
import ./state { at_stage, broken_by_edit, broken_rule }
import ./summit { Ending }

// Ann, Bo and Cy have two turns each, and the one with this number is waiting for its answer.
fn at_turn(number: Int) -> State {
  var db = at_stage(:gathering)
  begin_at(edit db, deal_for_three(), number)
  db
}

const ends_when_due = "a summit only ends by itself when it can't go on"

test "nobody can call a summit completed or deserted, with turns left and a full table" {
  (user_id, ending) = (each("ann", "bo", "mal"), each(Ending.completed, :deserted))
  expect broken_by_edit(at_turn(each(0, 5)), user_id, it => { it.stage = :over(ending) })
    == ends_when_due
}

test "a summit doesn't end before it has begun" {
  ending = each(Ending.completed, :adjourned, :deserted)
  dealt = deal_for_three()
  broken = broken_rule(at_stage(:gathering), "ann", db => {
    begin_at(edit db, dealt)
    _ = db.summits.update("S", it => { it.stage = :over(ending) })
  })

  expect broken == ends_when_due
}

fn broken_by_leaving(db: State, user_id: Str, stage: summit.Stage) -> Text? {
  broken_by_edit(db, user_id, it => {
    it.walk_out(user_id)
    it.stage = stage
  })
}

test "walking out completes a summit only if nobody else has a turn to come" {
  expect broken_by_leaving(at_turn(5), "cy", :over(:completed)) is none
  expect broken_by_leaving(at_turn(4), "bo", :over(:completed)) == ends_when_due
}

test "walking out leaves a summit deserted only if fewer than two remain" {
  var db = at_turn(0)
  expect broken_by_leaving(db, "bo", :over(:deserted)) == ends_when_due
  _ = db.summits.update("S", it => it.walk_out("cy"))
  expect broken_by_leaving(db, "bo", :over(:deserted)) is none
}
