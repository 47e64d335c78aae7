// These tests break each rule on purpose. The mutations never do, so nothing else would notice if a
// rule were weakened or removed.
import ./deal { Deal }
import ./helpers/changes {
  at_stage, begin_at, broken_by_edit, broken_rule, deal_for_three, put_response,
}
import ./helpers/samples { gathering }
import ./summit { Ending }

// Ann, Bo and Cy have two turns each, and the one with this number is waiting for its answer.
fn at_turn(number: Int) -> State {
  var db = at_stage(:gathering)
  begin_at(edit db, deal_for_three(), number)
  db
}

const ends_when_due = "a summit only ends by itself when it can't go on"

test "nobody can call a summit completed or deserted, with turns left and a full table" {
  (user_id, ending) = (each("ann", "bo", "mal"), each(Ending.completed, :deserted))
  expect broken_by_edit(at_turn(each(0, 5)), user_id, it => { it.stage = :over(ending) })
    == ends_when_due
}

test "a summit doesn't end before it has begun" {
  ending = each(Ending.completed, :adjourned, :deserted)
  dealt = deal_for_three()
  broken = broken_rule(at_stage(:gathering), "ann", db => {
    begin_at(edit db, dealt)
    _ = db.summits.update("S", it => { it.stage = :over(ending) })
  })

  expect broken == ends_when_due
}

fn broken_by_leaving(db: State, user_id: Str, stage: summit.Stage) -> Text? {
  broken_by_edit(db, user_id, it => {
    it.walk_out(user_id)
    it.stage = stage
  })
}

test "walking out completes a summit only if nobody else has a turn to come" {
  expect broken_by_leaving(at_turn(5), "cy", :over(:completed)) is none
  expect broken_by_leaving(at_turn(4), "bo", :over(:completed)) == ends_when_due
}

test "walking out leaves a summit deserted only if fewer than two remain" {
  var db = at_turn(0)
  expect broken_by_leaving(db, "bo", :over(:deserted)) == ends_when_due
  _ = db.summits.update("S", it => it.walk_out("cy"))
  expect broken_by_leaving(db, "bo", :over(:deserted)) is none
}

const follows_the_deal = "the turn on the floor is the next one that was dealt"

fn dealt_turn(db: State, number: Int) -> Turn { dealt_turns(db, "S")[number] }

fn broken_by_handing(db: State, turn: Turn) -> Text? {
  broken_by_edit(db, "ann", it => { it.stage = :translating(turn) })
}

test "a summit begins with its first turn" {
  dealt = deal_for_three()
  expect broken_rule(at_stage(:gathering), "ann", db => begin_at(edit db, dealt, turn_number: 1))
    == follows_the_deal
}

test "a summit doesn't begin with one delegate" {
  alone = gathering(["ann"])
  dealt = Deal(alone.terms, alone.delegate_ids())
  var db = State {}
  db.summits.insert("S", alone)
  expect broken_rule(db, "ann", it => begin_at(edit it, dealt)) == follows_the_deal
}

test "a turn isn't skipped or played again, and its word and speaker aren't swapped" {
  db = at_turn(1)
  expect broken_by_handing(db, dealt_turn(db, 2)) == follows_the_deal
  expect broken_by_handing(db, dealt_turn(db, 0)) == follows_the_deal
  expect broken_by_handing(db, Turn { ..dealt_turn(db, 1), word: "xyzzy" }) == follows_the_deal
  expect broken_by_handing(db, Turn { ..dealt_turn(db, 1), speaker_id: "ann" }) == follows_the_deal
}

test "when a speaker walks out, just their turn is skipped, and nobody plays on alone" {
  var db = at_turn(1)
  expect broken_by_leaving(db, "bo", :translating(dealt_turn(db, 2))) is none
  expect broken_by_leaving(db, "bo", :translating(dealt_turn(db, 1))) == follows_the_deal
  expect broken_by_leaving(db, "bo", :translating(dealt_turn(db, 3))) == follows_the_deal

  _ = db.summits.update("S", it => it.walk_out("ann"))
  expect broken_by_leaving(db, "bo", :translating(dealt_turn(db, 2))) == follows_the_deal
}

// The turn on the floor is answered and accepted, and its ruling leads to `next`.
fn broken_by_ruling(unanswered: State, next: summit.Stage) -> Text? {
  var db = copy unanswered
  turn = db.summits.get("S")?.stage.turn() else panic("a turn is open")
  _ = db.summits.update("S", it => {
    it.stage = :responding(rulings.Speech { turn, answer: "hat" })
  })

  for id in ["ann", "bo", "cy"] {
    if id != turn.speaker_id { put_response(edit db, id, :accept, turn.number) }
  }

  broken_by_edit(db, "ann", it => {
    it.rulings.push(rulings.Ruling { turn, answer: "hat", challenger_ids: [], verdict: :accepted })
    it.stage = next
  })
}

test "a ruling leads to the next turn, and only the last one completes a summit" {
  db = at_turn(1)
  expect broken_by_ruling(db, :translating(dealt_turn(db, 2))) is none
  expect broken_by_ruling(db, :translating(dealt_turn(db, 0))) == follows_the_deal
  expect broken_by_ruling(db, :translating(dealt_turn(db, 3))) == follows_the_deal
  expect broken_by_ruling(at_turn(4), :over(:completed)) == ends_when_due
  expect broken_by_ruling(at_turn(5), :over(:completed)) is none
}
