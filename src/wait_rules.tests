// These tests break each rule on purpose, as state.tests does.
import ./rulings { Speech }
import ./state { at_stage, broken_by_edit }
import ./summit { Stage, first_turn }

const now = Moment.epoch()  // when `broken_by_edit` makes its change
const answered = Stage.responding(Speech { turn: first_turn, answer: "hat" })

fn after_waiting(time: Duration, stage: Stage) -> State {
  var db = at_stage(stage)
  _ = db.summits.update("S", it => { it.stage_began_at = now - time })
  db
}

test "each word and answer starts a wait, which is never restarted" {
  rule = "each word and answer starts a wait, which is never restarted"
  db = after_waiting(2m, :translating(first_turn))
  expect broken_by_edit(db, "ann", it => it.move_to(answered, now)) is none
  expect broken_by_edit(db, "ann", it => it.move_to(answered, now - 1ms)) == rule
  expect broken_by_edit(db, "ann", it => { it.stage = answered }) == rule

  moved = each(some(now), some(now - 5m), none)
  expect broken_by_edit(after_waiting(2m, answered), "ann", it => { it.stage_began_at = moved })
    == rule
}
