// Makes changes to a State with no server, and runs `State.rules` on them. The summit's code is
// always "S".
import server/private_rows { Private }
import server/saved_state
import ../deal { Deal }
import ../rulings { Response }
import ../state { State }
import ../summit { Stage, Summit }
import ./samples { gathering }

// ## Setting up

// Ann hosts the summit "S", at which she, Bo and Cy are seated.
pub fn at_stage(take stage: Stage) -> State {
  var db = State {}
  db.summits.insert("S", Summit {
    ..gathering(["ann", "bo", "cy"]),
    stage,
    stage_began_at: Moment.epoch(),
  })

  db
}

pub fn deal_for_three() -> Deal {
  lobby = gathering(["ann", "bo", "cy"])
  Deal(lobby.terms, lobby.delegate_ids())
}

// Saves a deal for the summit "S", and puts one of its turns on the floor.
pub fn begin_at(edit db: State, dealt: Deal, turn_number: Int = 0) {
  db.scripts.put("S", Private("S", dealt.script))
  for id, taught in dealt.vocabularies { db.vocabularies.put(("S", id), Private(id, taught)) }
  _ = db.summits.update("S", it => { it.stage = :translating(dealt.script.turns[turn_number]) })
}

pub fn put_response(edit db: State, id: Str, response: Response, turn_number: Int = 0) {
  db.responses.put(("S", turn_number, id), Private(id, response))
}

// ## Running the rules

// Makes a call as this user, and expects it to keep every rule.
pub fn act<E>(
  edit db: State,
  user_id: Str,
  time: Moment = Moment.epoch(),
  call: fn(edit State, edit saved_state.Tx) fails E,
) {
  before = copy db
  var tx = saved_state.fake_tx(user_id, time)
  call(edit db, edit tx)
  saved_state.run_rules(before, db, edit tx)
  expect tx.broken_rule is none
}

// Returns the name of the rule that stops `user_id` from making this edit, if any does.
pub fn broken_rule(before: State, user_id: Str, role: Int = 0, make_edit: fn(edit State)) -> Text? {
  var after = copy before, tx = saved_state.fake_tx(user_id, Moment.epoch(), role)
  make_edit(edit after)
  saved_state.run_rules(before, after, edit tx)
  tx.broken_rule.map(rule => "{rule.text()}")
}

pub fn broken_by_edit(before: State, user_id: Str, make_edit: fn(edit Summit)) -> Text? {
  broken_rule(before, user_id, db => { _ = db.summits.update("S", it => make_edit(edit it)) })
}
