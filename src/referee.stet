// Makes the rulings, and hands out the next word. It reads the secrets to do so, but returns
// nothing, so no query can get at them through it.
import server/private_rows
import ../share/terms { min_delegates }
import ./cards
import ./deal { Script }
import ./rulings
import ./sound_meanings
import ./soundness
import ./state { State }
import ./summit { Stage, Summit }
import ./turn_rules

// Call this when someone has responded or left, since the summit may have been waiting for only
// them.
pub fn move_on(edit db: State, code: Str, time: Moment) {
  // These three carry the proofs in soundness.stet across a ruling.
  claim if (old db).summits.row(code) is some(was) and soundness.is_fit_for_ruling(db, code, was) {
    db.summits.row(code) is some(now) and soundness.has_sound_stakes(now)
  }

  claim if (old db).summits.row(code) is some(was)
      and soundness.has_sound_cards(old db, code, was) {
    db.summits.row(code) is some(now) and soundness.has_sound_cards(db, code, now)
  }

  claim if db.summits.row(code) is some(now) and now.stage is :responding(speech) {
    soundness.awaits_a_response(db, code, now, speech.turn)
  }

  // This does the same for sound_meanings.stet.
  claim if (old db).summits.row(code) is some(was)
      and sound_meanings.opened(db.scripts.row(code)) is some(script)
      and sound_meanings.fit(was.rulings, script) {
    db.summits.row(code) is some(now) and sound_meanings.fit(now.rulings, script)
  }

  // It leaves no trace of the secrets unless the summit moves on, which write_secrecy.stet needs.
  claim if db.summits.row(code)?.stage == (old db).summits.row(code)?.stage {
    every key: Text { identical(db.summits.row(key), (old db).summits.row(key)) }
  }

  var summit = db.summits.get(code) else return
  stored = db.scripts.get(code) else panic("beginning saves a script")
  script = stored.read(private_rows.read_as(code)) else panic("a script's owner is its code")

  match copy summit.stage {
    :translating(turn) => summit.move_to(stage_from(turn.number, summit, script), time)
    :responding(speech) if db.awaited_ids(code, summit).is_empty() => {
      turn = speech.turn
      original = script.original_meaning(turn.word) else panic("every word is in the dictionary")
      challenger_ids = summit.delegate_ids().filter(id => {
        sealed = db.responses.get((code, turn.number, id)) else return false
        sealed.read(private_rows.read_as(id)) is some(:challenge)
      })

      prove if summit.delegates.all_distinct(it => it.id) { challenger_ids.all_distinct(id => id) }
      spec had_cards = summit.terms.is_high_stakes and soundness.has_sound_cards(db, code, summit)
      prove if had_cards {
        every id in challenger_ids { not cards.is_spent(summit.rulings, id) }
      }

      summit.rulings.push(rulings.judge(summit.rulings, speech, original, challenger_ids))
      proof cards.stay_spaced(summit.rulings)
      prove if had_cards { cards.are_spaced(summit.rulings) }
      summit.move_to(stage_from(turn.number + 1, summit, script), time)
    }
    else => return
  }

  db.summits.put(code, summit)
}

// Finds the first turn, from this one on, whose speaker is still at the table.
fn stage_from(turn_number: Int, summit: Summit, script: Script) -> Stage {
  spec owed = turn_rules.owed_turn(script.turns, turn_number, summit.present_ids())
  claim match result {
    :translating(turn) => owed == turn and summit.present_ids().size >= 2
    :over(:deserted) => summit.present_ids().size < 2
    :over(:completed) => owed is none
    else => false
  }

  claim if result is :translating(turn) { summit.delegate_ids().has(turn.speaker_id) }

  to_come = script.turns.filter(turn => turn.number >= turn_number)
  present_ids = summit.present_ids()
  if present_ids.size < min_delegates and not to_come.is_empty() { return :over(:deserted) }

  next = to_come.first_where(turn => present_ids.has(turn.speaker_id)) else return :over(:completed)
  :translating(next)
}
