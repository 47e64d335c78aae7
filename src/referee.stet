// Makes the rulings, and hands out the next word. It reads the secrets to do so, but returns
// nothing, so no query can get at them through it.
import server/private_rows
import ./deal { Script }
import ./rulings
import ./state { State }
import ./summit { Stage }

// Rules on the answer that's on the floor, if nobody's response is still missing.
pub fn rule_if_due(edit db: State, code: Str) {
  var summit = db.summits.get(code) else return
  :responding(speech) = copy summit.stage else return
  turn = speech.turn
  if not db.awaited_ids(code, summit).is_empty() { return }

  stored = db.scripts.get(code) else panic("beginning saves a script")
  script = stored.read(private_rows.read_as(code)) else panic("a script's owner is its code")
  original = script.original_meaning(turn.word) else panic("every word is in the dictionary")
  challenger_ids = summit.delegate_ids().filter(id => {
    sealed = db.responses.get((code, turn.number, id)) else return false
    sealed.read(private_rows.read_as(id)) is some(:challenge)
  })

  summit.rulings.push(rulings.judge(summit.rulings, speech, original, challenger_ids))
  summit.stage = stage_after(turn.number, script)
  db.summits.put(code, summit)
}

fn stage_after(turn_number: Int, script: Script) -> Stage {
  next = script.turns.first_where(turn => turn.number > turn_number) else return :over
  :translating(next)
}
