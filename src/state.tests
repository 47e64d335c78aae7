// These tests break each rule in `State.rules` on purpose. The mutations never do, so nothing else
// would notice if a rule were weakened or removed.
import ./language { Entry }
import ./rulings { Ruling, Speech, Verdict }
import ./summit { first_turn, gathering }

// Returns the name of the rule that stops `user_id` from making this edit, if any does.
pub fn broken_rule(before: State, user_id: Str, role: Int = 0, make_edit: fn(edit State)) -> Text? {
  var after = copy before, tx = saved_state.fake_tx(user_id, Moment.epoch(), role)
  make_edit(edit after)
  saved_state.run_rules(before, after, edit tx)
  tx.broken_rule.map(rule => "{rule.text()}")
}

test "only staff can set someone else's name" {
  expect broken_rule(State {}, "ann", db => db.names.put("ann", "Ann")) is none
  expect broken_rule(State {}, "bo", Role.staff.rank(), db => db.names.put("ann", "Ann")) is none
  expect broken_rule(State {}, "bo", db => db.names.put("ann", "Ann"))
    == "only staff can set someone else's name"
}

// Ann hosts the summit "S", at which she, Bo and Cy are seated.
pub fn at_stage(take stage: summit.Stage) -> State {
  var db = State {}
  db.summits.insert("S", Summit {
    ..gathering(["ann", "bo", "cy"]),
    stage,
    stage_began_at: Moment.epoch(),
  })

  db
}

pub fn broken_by_edit(before: State, user_id: Str, make_edit: fn(edit Summit)) -> Text? {
  broken_rule(before, user_id, db => { _ = db.summits.update("S", it => make_edit(edit it)) })
}

test "a summit is only added or removed by its host, before it begins" {
  rule = "a summit is only added or removed by its host, before it begins"
  expect broken_rule(State {}, "ann", db => db.summits.put("S", gathering(["ann"]))) is none
  expect broken_rule(State {}, "bo", db => db.summits.put("S", gathering(["ann"]))) == rule
  expect broken_rule(State {}, "ann", db => db.summits.put("S", gathering(["ann", "bo"]))) == rule
  expect broken_rule(at_stage(:gathering), "bo", db => db.summits.remove("S")) == rule
  expect broken_rule(at_stage(:translating(first_turn)), "ann", db => db.summits.remove("S"))
    == rule
}

test "only the host runs a summit" {
  (rule, lobby) = ("only the host runs a summit", at_stage(:gathering))
  expect broken_by_edit(lobby, "bo", it => { it.host_id = "bo" }) == rule
  expect broken_by_edit(lobby, "bo", it => { it.terms.rounds = 5 }) == rule
  expect broken_by_edit(lobby, "bo", it => { it.stage = :translating(first_turn) }) == rule

  begun = at_stage(:translating(first_turn))
  expect broken_by_edit(begun, "bo", it => { it.stage = :over(:adjourned) }) == rule
}

test "only the host calls a rematch" {
  expect broken_rule(at_stage(:over(:completed)), "bo", db => db.rematches.put("S", "T"))
    == "only the host calls a rematch"
}

fn call_rematch(edit db: State, rounds: Int = 2) {
  var next = gathering(["ann"])
  next.terms.rounds = rounds
  db.summits.put("T", next)
  db.rematches.put("S", "T")
}

test "a rematch is a new summit on the terms of one that's over" {
  rule = "a rematch is a new summit on the terms of one that's over"
  expect broken_rule(at_stage(:gathering), "ann", db => call_rematch(edit db)) == rule

  var ended = at_stage(:over(:completed))
  expect broken_rule(ended, "ann", db => call_rematch(edit db)) is none
  expect broken_rule(ended, "ann", db => call_rematch(edit db, rounds: 5)) == rule

  // Its members would be handed the code of a summit that they weren't invited to.
  ended.summits.insert("T", gathering(["ann"]))
  expect broken_rule(ended, "ann", db => db.rematches.put("S", "T")) == rule
}

test "nobody is seated by someone else, or removed by another delegate" {
  rule = "delegates come and go by their own choice, unless removed or put out"
  expect broken_by_edit(at_stage(:gathering), "ann", it => { it.delegates[2].id = "di" }) == rule
  expect broken_by_edit(at_stage(:gathering), "bo", it => it.delegates.truncate(2)) == rule

  begun = at_stage(:translating(first_turn))
  expect broken_by_edit(begun, "ann", it => { it.delegates[1].has_left = true }) == rule
}

test "those whom the host removes are barred, and nobody else" {
  rule = "those whom the host removes are barred, and nobody else"
  var db = at_stage(:gathering)
  expect broken_by_edit(db, "ann", it => it.remove("bo")) is none
  expect broken_by_edit(db, "ann", it => it.unseat("bo")) == rule
  expect broken_by_edit(db, "bo", it => it.remove("bo")) == rule
  expect broken_by_edit(db, "ann", it => it.removed_ids.push("di")) == rule

  bo = copy gathering(["ann", "bo"]).delegates[1]
  _ = db.summits.update("S", it => it.remove("bo"))
  expect broken_by_edit(db, "ann", it => it.removed_ids.clear()) == rule
  expect broken_by_edit(db, "bo", it => it.delegates.push(bo)) == rule
}

test "not even the host can change the terms or the seats once a summit begins" {
  rule = "the terms and seats are fixed once a summit begins"
  begun = at_stage(:translating(first_turn))
  expect broken_by_edit(begun, "ann", it => { it.terms.rounds = 5 }) == rule
  expect broken_by_edit(begun, "ann", it => it.delegates.truncate(2)) == rule
  expect broken_by_edit(begun, "ann", it => { it.stage = :gathering }) == rule
}

test "what was dealt never changes" {
  var dealt = at_stage(:translating(first_turn))
  dealt.scripts.insert("S", Private("S", Script { dictionary: [], turns: [] }))
  dealt.vocabularies.insert(("S", "ann"), Private("ann", Vocabulary { entries: [] }))
  rule = "what was dealt never changes"
  expect broken_rule(dealt, "ann", db => db.scripts.remove("S")) == rule
  expect broken_rule(dealt, "ann", db => db.vocabularies.remove(("S", "ann"))) == rule
}

test "nobody has two seats, or comes back after walking out" {
  var db = at_stage(:gathering)
  expect broken_by_edit(db, "bo", it => it.delegates.push(copy it.delegates[1]))
    == "nobody has two seats"

  db = at_stage(:translating(first_turn))
  _ = db.summits.update("S", it => it.walk_out("bo"))
  expect broken_by_edit(db, "bo", it => { it.delegates[1].has_left = false })
    == "the terms and seats are fixed once a summit begins"
}

// ## Play

const bluff = Speech { turn: first_turn, answer: "hat" }

// Ann has said that a word for soup means hat, and these delegates have challenged her.
fn challenged_by(ids: [Str]) -> State {
  var db = at_stage(:responding(bluff))
  script = Script { dictionary: [Entry { word: "zub", meaning: "soup" }], turns: [first_turn] }
  db.scripts.insert("S", Private("S", script))
  for id in ids { put_response(edit db, id, :challenge) }
  db
}

pub fn put_response(edit db: State, id: Str, response: Response, turn_number: Int = 0) {
  db.responses.put(("S", turn_number, id), Private(id, response))
}

fn force_ruling(edit edited: Summit, verdict: Verdict, challenger_ids: List<Text>) {
  edited.rulings.push(Ruling { turn: first_turn, answer: "hat", challenger_ids, verdict })
  edited.stage = :over(:completed)
}

test "the other delegates each respond for themselves, once" {
  (rule, db) = ("the other delegates each respond for themselves", challenged_by(["cy"]))
  expect broken_rule(challenged_by([]), "bo", it => put_response(edit it, "bo", :accept)) is none
  expect broken_rule(db, "cy", it => put_response(edit it, "bo", :accept)) == rule
  expect broken_rule(db, "ann", it => put_response(edit it, "ann", :accept)) == rule
  expect broken_rule(db, "mal", it => put_response(edit it, "mal", :accept)) == rule
  expect broken_rule(db, "bo", it => put_response(edit it, "bo", :accept, turn_number: 1)) == rule
  expect broken_rule(db, "cy", it => put_response(edit it, "cy", :accept))
    == "a response is never taken back"
}

test "a response is filed under its sender, belongs to them, and follows an answer" {
  (rule, db) = ("the other delegates each respond for themselves", challenged_by([]))
  (filed_under, owner) = each(("cy", "bo"), ("bo", "cy"))
  row = Private(owner, Response.accept)
  expect broken_rule(db, "bo", it => it.responses.put(("S", 0, filed_under), row)) == rule

  unanswered = at_stage(:translating(first_turn))
  expect broken_rule(unanswered, "bo", it => put_response(edit it, "bo", :accept)) == rule
}

test "at high stakes, a challenge needs a card" {
  var db = challenged_by([])
  earlier = Ruling { turn: first_turn, answer: "tea", challenger_ids: ["bo"], verdict: :exposed }
  _ = db.summits.update("S", it => it.rulings.push(earlier))
  expect broken_rule(db, "bo", it => put_response(edit it, "bo", :challenge)) is none

  _ = db.summits.update("S", it => { it.terms.is_high_stakes = true })
  expect broken_rule(db, "bo", it => put_response(edit it, "bo", :challenge))
    == "at high stakes, a challenge needs a card"
  expect broken_rule(db, "bo", it => put_response(edit it, "bo", :accept)) is none
  expect broken_rule(db, "cy", it => put_response(edit it, "cy", :challenge)) is none
}

test "only the speaker answers, and only once" {
  (rule, waiting) = ("only the speaker answers, and only once", at_stage(:translating(first_turn)))
  expect broken_by_edit(waiting, "ann", it => { it.stage = :responding(bluff) }) is none
  expect broken_by_edit(waiting, "bo", it => { it.stage = :responding(bluff) }) == rule

  amended = Speech { ..bluff, answer: "tea" }
  expect broken_by_edit(challenged_by([]), "ann", it => { it.stage = :responding(amended) }) == rule
  expect broken_by_edit(challenged_by([]), "ann", it => { it.stage = :translating(first_turn) })
    == rule
}

test "a ruling waits for everyone's response" {
  expect broken_by_edit(challenged_by(["bo"]), "bo", it => force_ruling(edit it, :exposed, ["bo"]))
    == "a ruling waits for everyone's response"
}

test "a ruling is made as soon as the last awaited delegate responds or walks out" {
  (rule, db) = ("a ruling is made as soon as nobody is awaited", challenged_by(["cy"]))
  expect broken_rule(db, "bo", it => put_response(edit it, "bo", :accept)) == rule
  expect broken_by_edit(db, "bo", it => it.walk_out("bo")) == rule
  expect broken_by_edit(db, "cy", it => it.walk_out("cy")) is none
  expect broken_by_edit(db, "ann", it => it.walk_out("ann")) is none
}

test "a ruling follows from the responses and the word's meaning" {
  rule = "a ruling follows from the responses and the word's meaning"
  db = challenged_by(["bo", "cy"])
  expect broken_by_edit(db, "cy", it => force_ruling(edit it, :exposed, ["bo", "cy"])) is none
  expect broken_by_edit(db, "cy", it => force_ruling(edit it, :upheld, ["bo", "cy"])) == rule
  expect broken_by_edit(db, "cy", it => force_ruling(edit it, :exposed, ["cy"])) == rule
  expect broken_by_edit(db, "cy", it => force_ruling(edit it, :accepted, [])) == rule
}

test "each answer gets one ruling, and a turn with no answer gets none" {
  rule = "a ruling follows from the responses and the word's meaning"
  var db = challenged_by(["bo", "cy"])
  left_on_floor = broken_by_edit(db, "cy", it => {
    force_ruling(edit it, :exposed, ["bo", "cy"])
    it.stage = :translating(first_turn)
  })

  made_twice = broken_by_edit(db, "cy", it => {
    for _ in 0..2 { force_ruling(edit it, :exposed, ["bo", "cy"]) }
  })

  expect left_on_floor == rule and made_twice == "rulings and endings are final"

  _ = db.summits.update("S", it => { it.stage = :translating(first_turn) })
  expect broken_by_edit(db, "cy", it => force_ruling(edit it, :exposed, ["bo", "cy"])) == rule
}

test "rulings and endings are final" {
  var db = at_stage(:gathering)
  _ = db.summits.update("S", it => force_ruling(edit it, :exposed, ["bo"]))
  rule = "rulings and endings are final"
  expect broken_by_edit(db, "ann", it => { it.stage = :translating(first_turn) }) == rule

  _ = db.summits.update("S", it => { it.stage = :translating(first_turn) })
  expect broken_by_edit(db, "ann", it => { it.rulings[0].verdict = :upheld }) == rule
  expect broken_by_edit(db, "ann", it => it.rulings.clear()) == rule
}
