// These tests break each rule on purpose. The mutations never do, so nothing else would notice if a
// rule were weakened or removed.
import ./deal { Script }
import ./helpers/changes { at_stage, broken_by_edit, broken_rule, put_response }
import ./helpers/samples { first_turn, ruled }
import ./language { Entry }
import ./rulings { Verdict }

const bluff = Speech { turn: first_turn, answer: "hat" }

// Ann has said that a word for soup means hat, and these delegates have challenged her.
fn challenged_by(ids: [Str]) -> State {
  var db = at_stage(:responding(bluff))
  script = Script { dictionary: [Entry { word: "zub", meaning: "soup" }], turns: [first_turn] }
  db.scripts.insert("S", Private("S", script))
  for id in ids { put_response(edit db, id, :challenge) }
  db
}

fn force_ruling(edit edited: Summit, verdict: Verdict, challenger_ids: List<Text>) {
  edited.rulings.push(ruled("ann", verdict, challenger_ids))
  edited.stage = :over(:completed)
}

test "the other delegates each respond for themselves, once" {
  (rule, db) = ("the other delegates each respond for themselves", challenged_by(["cy"]))
  expect broken_rule(challenged_by([]), "bo", it => put_response(edit it, "bo", :accept)) is none
  expect broken_rule(db, "cy", it => put_response(edit it, "bo", :accept)) == rule
  expect broken_rule(db, "ann", it => put_response(edit it, "ann", :accept)) == rule
  expect broken_rule(db, "mal", it => put_response(edit it, "mal", :accept)) == rule
  expect broken_rule(db, "bo", it => put_response(edit it, "bo", :accept, turn_number: 1)) == rule
  expect broken_rule(db, "cy", it => put_response(edit it, "cy", :accept))
    == "a response is never taken back"
}

test "a response is filed under its sender, belongs to them, and follows an answer" {
  (rule, db) = ("the other delegates each respond for themselves", challenged_by([]))
  (filed_under, owner) = each(("cy", "bo"), ("bo", "cy"))
  row = Private(owner, Response.accept)
  expect broken_rule(db, "bo", it => it.responses.put(("S", 0, filed_under), row)) == rule

  unanswered = at_stage(:translating(first_turn))
  expect broken_rule(unanswered, "bo", it => put_response(edit it, "bo", :accept)) == rule
}

test "at high stakes, a challenge needs a card" {
  var db = challenged_by([])
  earlier = ruled("ann", :exposed, ["bo"], answer: "tea")
  _ = db.summits.update("S", it => it.rulings.push(earlier))
  expect broken_rule(db, "bo", it => put_response(edit it, "bo", :challenge)) is none

  _ = db.summits.update("S", it => { it.terms.is_high_stakes = true })
  expect broken_rule(db, "bo", it => put_response(edit it, "bo", :challenge))
    == "at high stakes, a challenge needs a card"
  expect broken_rule(db, "bo", it => put_response(edit it, "bo", :accept)) is none
  expect broken_rule(db, "cy", it => put_response(edit it, "cy", :challenge)) is none
}

test "only the speaker answers, and only once" {
  (rule, waiting) = ("only the speaker answers, and only once", at_stage(:translating(first_turn)))
  expect broken_by_edit(waiting, "ann", it => { it.stage = :responding(bluff) }) is none
  expect broken_by_edit(waiting, "bo", it => { it.stage = :responding(bluff) }) == rule

  amended = Speech { ..bluff, answer: "tea" }
  expect broken_by_edit(challenged_by([]), "ann", it => { it.stage = :responding(amended) }) == rule
  expect broken_by_edit(challenged_by([]), "ann", it => { it.stage = :translating(first_turn) })
    == rule
}

test "a ruling waits for everyone's response" {
  expect broken_by_edit(challenged_by(["bo"]), "bo", it => force_ruling(edit it, :exposed, ["bo"]))
    == "a ruling waits for everyone's response"
}

test "a ruling is made as soon as the last awaited delegate responds or walks out" {
  (rule, db) = ("a ruling is made as soon as nobody is awaited", challenged_by(["cy"]))
  expect broken_rule(db, "bo", it => put_response(edit it, "bo", :accept)) == rule
  expect broken_by_edit(db, "bo", it => it.walk_out("bo")) == rule
  expect broken_by_edit(db, "cy", it => it.walk_out("cy")) is none
  expect broken_by_edit(db, "ann", it => it.walk_out("ann")) is none
}

test "a ruling follows from the responses and the word's meaning" {
  rule = "a ruling follows from the responses and the word's meaning"
  db = challenged_by(["bo", "cy"])
  expect broken_by_edit(db, "cy", it => force_ruling(edit it, :exposed, ["bo", "cy"])) is none
  expect broken_by_edit(db, "cy", it => force_ruling(edit it, :upheld, ["bo", "cy"])) == rule
  expect broken_by_edit(db, "cy", it => force_ruling(edit it, :exposed, ["cy"])) == rule
  expect broken_by_edit(db, "cy", it => force_ruling(edit it, :accepted, [])) == rule
}

test "each answer gets one ruling, and a turn with no answer gets none" {
  rule = "a ruling follows from the responses and the word's meaning"
  var db = challenged_by(["bo", "cy"])
  left_on_floor = broken_by_edit(db, "cy", it => {
    force_ruling(edit it, :exposed, ["bo", "cy"])
    it.stage = :translating(first_turn)
  })

  made_twice = broken_by_edit(db, "cy", it => {
    for _ in 0..2 { force_ruling(edit it, :exposed, ["bo", "cy"]) }
  })

  expect left_on_floor == rule and made_twice == "rulings and endings are final"

  _ = db.summits.update("S", it => { it.stage = :translating(first_turn) })
  expect broken_by_edit(db, "cy", it => force_ruling(edit it, :exposed, ["bo", "cy"])) == rule
}

test "rulings and endings are final" {
  var db = at_stage(:gathering)
  _ = db.summits.update("S", it => force_ruling(edit it, :exposed, ["bo"]))
  rule = "rulings and endings are final"
  expect broken_by_edit(db, "ann", it => { it.stage = :translating(first_turn) }) == rule

  _ = db.summits.update("S", it => { it.stage = :translating(first_turn) })
  expect broken_by_edit(db, "ann", it => { it.rulings[0].verdict = :upheld }) == rule
  expect broken_by_edit(db, "ann", it => it.rulings.clear()) == rule
}
