// What delegates do once a summit has begun. A call names the turn that it's for, so one that
// arrives late, or from a screen that's behind, can't land on a word that its sender never saw.
import calls
import server/backend { Tx }
import server/private_rows { Private }
import ../share/spelling { tidy }
import ../share/terms { Meaning }
import ./access
import ./referee
import ./rulings { Response, Speech }
import ./soundness
import ./state { State }

export mutation translate(
  edit db: State,
  edit tx: Tx,
  code: Text,
  turn_number: Int,
  answer: Meaning,
) {
  claim succeeds
    == ((old db).summits.row(code) is some(was)
      and was.stage is :translating(handed)
      and (handed.number, handed.speaker_id) == (turn_number, tx.user_id)
      and was.present_ids().has(tx.user_id)
      and Meaning.of(tidy(answer)) is not none)
  claim if succeeds {
    db.summits.row(code)?.stage is some(:responding(speech)) and speech.answer == tidy(answer)
  }

  var summit = access.as_delegate(db, tx.user_id, code)
  turn = summit.open_turn(turn_number)
  access.check_speaker(turn, tx.user_id)
  if summit.stage is :responding(_) { fail calls.invalid("You've already given your answer.") }

  tidied = Meaning.of(tidy(answer)) else fail calls.invalid("Say what the word means.")
  proof soundness.someone_listens(summit, turn.speaker_id)
  summit.move_to(:responding(Speech { turn, answer: tidied }), tx.now)
  db.summits.put(code, summit)
}

export mutation respond(
  edit db: State,
  edit tx: Tx,
  code: Text,
  turn_number: Int,
  response: Response,
) {
  claim succeeds
    == ((old db).summits.row(code) is some(was)
      and was.stage is :responding(speech)
      and speech.turn.number == turn_number
      and (old db).is_awaiting(code, was, tx.user_id)
      and (response is :accept or not was.terms.is_high_stakes or was.holds_card(tx.user_id)))
  claim if succeeds {
    db.responses.row((code, turn_number, tx.user_id)) == Private(tx.user_id, response)
  }

  summit = access.as_delegate(db, tx.user_id, code)
  turn = summit.open_turn(turn_number)
  access.check_listener(turn, tx.user_id)
  if summit.stage is not :responding(_) { fail calls.invalid("The speaker hasn't answered yet.") }
  if db.has_responded(code, turn, tx.user_id) {
    fail calls.invalid("You've already responded, and can't take that back.")
  }

  if response is :challenge { access.check_challenger(summit, tx.user_id) }
  db.responses.insert((code, turn.number, tx.user_id), Private(tx.user_id, response))
  prove if soundness.has_sound_cards(old db, code, summit) {
    soundness.has_sound_cards(db, code, summit)
  }

  referee.move_on(edit db, code, tx.now)
}

export mutation walk_out(edit db: State, edit tx: Tx, code: Text) {
  claim succeeds
    == ((old db).summits.row(code) is some(was)
      and was.stage.turn() is not none
      and was.present_ids().has(tx.user_id))
  claim if succeeds {
    db.summits.row(code) is some(now)
      and any it in now.delegates { it.id == tx.user_id and it.has_left }
  }

  var summit = access.as_delegate(db, tx.user_id, code)
  summit.walk_out(tx.user_id)
  prove if soundness.stakes_are_sound(old db) { soundness.has_sound_stakes(summit) }
  db.summits.put(code, summit)
  referee.move_on(edit db, code, tx.now)
}

export mutation put_out(
  edit db: State,
  edit tx: Tx,
  code: Text,
  turn_number: Int,
  delegate_id: Text,
) {
  claim succeeds
    == ((old db).summits.row(code) is some(was)
      and was.stage.turn()?.number == turn_number
      and (was.host_id == tx.user_id or was.present_ids().has(tx.user_id))
      and not (old db).is_awaiting(code, was, tx.user_id)
      and (old db).is_awaiting(code, was, delegate_id)
      and was.stage_began_at is some(start)
      and tx.now - start >= 5m)
  claim if succeeds {
    db.summits.row(code) is some(now)
      and any it in now.delegates { it.id == delegate_id and it.has_left and it.was_put_out }
  }

  var summit = access.as_member(db, tx.user_id, code)
  _ = summit.open_turn(turn_number)
  if access.obstacle_to_putting_out(db, tx.user_id, code, summit) is some(obstacle) {
    fail calls.forbidden(obstacle)
  }

  if not db.is_awaiting(code, summit, delegate_id) {
    fail calls.invalid("The summit isn't waiting for them now.")
  }

  is_late = summit.deadline() is some(deadline) and deadline <= tx.now
  if not is_late {
    fail calls.invalid("They haven't had their five minutes yet.")
  }

  summit.put_out(delegate_id)
  db.summits.put(code, summit)
  referee.move_on(edit db, code, tx.now)
}

export mutation adjourn(edit db: State, edit tx: Tx, code: Text) {
  claim succeeds
    == ((old db).summits.row(code) is some(was)
      and was.stage.turn() is not none
      and was.host_id == tx.user_id)
  claim if succeeds { db.summits.row(code)?.stage is some(:over(:adjourned)) }

  var summit = access.as_host(db, tx.user_id, code)
  summit.adjourn(tx.now)
  db.summits.put(code, summit)
}
