// The rules of play, which `State.rules` holds every mutation to. `was` is a summit before a
// change, and `now` is the same one after it.
import server/private_rows { Private }
import server/saved_state
import ./deal_rules
import ./rulings { Response, Ruling, Speech, Turn }
import ./state { State, all_edits }
import ./summit { Summit }

pub fn keep(before: State, after: State, edit tx: saved_state.Tx) {
  kept_responses = tx.keeps_rule(
    "a response is never taken back",
    after.responses.all_old_rows(before.responses, _ => false),
  )
  proved require kept_responses

  own_response = after.responses.all_changes(before.responses, (key, _, added) => {
    (code, turn_number, delegate_id) = key
    delegate_id == tx.user_id
      and added?.owner == tx.user_id
      and may_respond(before.summits.get(code), turn_number, tx.user_id)
  })

  kept_listeners = tx.keeps_rule("the other delegates each respond for themselves", own_response)
  proved require kept_listeners

  had_card = after.responses.all_changes(before.responses, (key, _, added) => {
    (some(summit), some(sealed)) = (before.summits.get(key.0), added) else return true
    not (summit.terms.is_high_stakes and is_challenge(sealed)) or summit.holds_card(key.2)
  })

  kept_cards = tx.keeps_rule("at high stakes, a challenge needs a card", had_card)
  proved require kept_cards

  own_answer =
    all_edits(before, after, (_, was, now) => { speaker_answers_once(was, now, tx.user_id) })

  kept_answers = tx.keeps_rule("only the speaker answers, and only once", own_answer)
  proved require kept_answers

  same_history = all_edits(before, after, (_, was, now) => history_is_kept(was, now))
  kept_history = tx.keeps_rule("rulings and endings are final", same_history)
  proved require kept_history

  has_waited =
    all_edits(before, after, (code, was, now) => { ruling_has_waited(after, code, was, now) })

  kept_waiting = tx.keeps_rule("a ruling waits for everyone's response", has_waited)
  proved require kept_waiting

  // The wait ends with a response, which needn't edit the summit, or when someone leaves.
  none_after_response =
    after.responses.all_changes(before.responses, (key, _, _) => not is_overdue(after, key.0))
  none_after_edit = all_edits(before, after, (code, was, now) => {
    is_same_table = now.stage == was.stage and now.delegates == was.delegates
    was.stage is not :responding(_) or is_same_table or not is_overdue(after, code)
  })

  kept_promptness = tx.keeps_rule(
    "a ruling is made as soon as nobody is awaited",
    none_after_response and none_after_edit,
  )
  proved require kept_promptness

  is_fair = all_edits(before, after, (code, was, now) => ruling_is_fair(after, code, was, now))
  kept_fairness =
    tx.keeps_rule("a ruling follows from the responses and the word's meaning", is_fair)
  proved require kept_fairness
}

fn speaker_answers_once(was: Summit, now: Summit, user_id: Str) -> Bool {
  if now.stage == was.stage { return true }
  if now.stage is :responding(speech) {
    return was.stage == :translating(speech.turn) and speech.turn.speaker_id == user_id
  }

  // An answer leaves the floor only by a ruling, or when the host ends the summit.
  was.stage is not :responding(_)
    or new_ruling(was, now) is not none
    or now.stage is :over(:adjourned)
}

fn may_respond(was: Summit?, turn_number: Int, user_id: Str) -> Bool {
  summit = was else return false
  :responding(speech) = summit.stage else return false
  speech.turn.number == turn_number
    and speech.turn.speaker_id != user_id
    and summit.present_ids().has(user_id)
}

fn history_is_kept(was: Summit, now: Summit) -> Bool {
  if was.stage is :over(_) { return now == was }
  kept = was.rulings.size
  kept <= now.rulings.size <= kept + 1 and now.rulings[..kept] == was.rulings
}

fn ruling_has_waited(db: State, code: Str, was: Summit, now: Summit) -> Bool {
  turn = new_ruling(was, now)?.turn else return true
  have_all_responded(db, code, now, turn)
}

fn is_overdue(db: State, code: Str) -> Bool {
  summit = db.summits.get(code) else return false
  summit.stage is :responding(speech) and have_all_responded(db, code, summit, speech.turn)
}

fn have_all_responded(db: State, code: Str, summit: Summit, turn: Turn) -> Bool {
  summit.delegates.all(delegate => {
    delegate.has_left
      or delegate.id == turn.speaker_id
      or db.responses.has((code, turn.number, delegate.id))
  })
}

fn new_ruling(was: Summit, now: Summit) -> Ruling? { now.rulings.get(was.rulings.size) }

// ## Secrets
// The claim in main.stet lets only `State.rules` reach these.

fn is_challenge(sealed: Private<Response>) -> Bool {
  sealed.read(private_rows.read_as(sealed.owner)) is some(:challenge)
}

fn ruling_is_fair(db: State, code: Str, was: Summit, now: Summit) -> Bool {
  ruling = new_ruling(was, now) else return true
  :responding(speech) = was.stage else return false
  script = deal_rules.script_of(db, code) else return false
  original = script.original_meaning(speech.turn.word) else return false

  // Each response is read in place. With a helper that takes all of `db`, the proof isn't found.
  challenger_ids = now.delegate_ids().filter(id => {
    sealed = db.responses.get((code, speech.turn.number, id)) else return false
    sealed.read(private_rows.read_as(id)) is some(:challenge)
  })

  now.stage.turn() != speech.turn
    and ruling == rulings.judge(was.rulings, speech, original, challenger_ids)
}
