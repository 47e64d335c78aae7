// The rules of play, which `State.rules` holds every mutation to. Each is given a summit as it
// `was` before a change and as it is `now`.
import ./rulings { Response, Ruling, Speech }
import ./state { State }
import ./summit { Summit }

pub fn speaker_answers_once(was: Summit, now: Summit, user_id: Str) -> Bool {
  if now.stage == was.stage { return true }
  if now.stage is :responding(speech) {
    return was.stage == :translating(speech.turn) and speech.turn.speaker_id == user_id
  }

  // An answer leaves the floor only by a ruling, or when the host ends the summit.
  was.stage is not :responding(_)
    or new_ruling(was, now) is not none
    or now.stage is :over(:adjourned)
}

pub fn may_respond(was: Summit?, turn_number: Int, user_id: Str) -> Bool {
  summit = was else return false
  :responding(speech) = summit.stage else return false
  speech.turn.number == turn_number
    and speech.turn.speaker_id != user_id
    and summit.present_ids().has(user_id)
}

pub fn history_is_kept(was: Summit, now: Summit) -> Bool {
  if was.stage is :over(_) { return now == was }
  kept = was.rulings.size
  kept <= now.rulings.size <= kept + 1 and now.rulings[..kept] == was.rulings
}

pub fn ruling_has_waited(db: State, code: Str, was: Summit, now: Summit) -> Bool {
  turn = new_ruling(was, now)?.turn else return true
  now.delegates.all(delegate => {
    delegate.has_left
      or delegate.id == turn.speaker_id
      or db.responses.has((code, turn.number, delegate.id))
  })
}

// The last two parameters look inside private rows, which only `State.rules` may do.
pub fn ruling_is_fair(
  was: Summit,
  now: Summit,
  original_meaning: fn(Str) -> Text?,
  response: fn(Int, Str) -> Response?,
) -> Bool {
  ruling = new_ruling(was, now) else return true
  :responding(speech) = was.stage else return false
  original = original_meaning(speech.turn.word) else return false
  challenger_ids = now.delegate_ids().filter(id => response(speech.turn.number, id) == :challenge)
  now.stage.turn() != speech.turn
    and ruling == rulings.judge(was.rulings, speech, original, challenger_ids)
}

fn new_ruling(was: Summit, now: Summit) -> Ruling? { now.rulings.get(was.rulings.size) }
