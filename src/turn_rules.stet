// How a summit follows its script, which `State.rules` holds every mutation to. `was` is a summit
// before a change, and `now` is the same one after it.
import server/saved_state
import ./deal_rules
import ./rulings { Turn }
import ./state { State, all_edits }
import ./summit { Summit }

pub fn keep(before: State, after: State, edit tx: saved_state.Tx) {
  has_run_out = all_edits(before, after, (code, was, now) => {
    ending_is_due(was, now, dealt_turns(after, code))
  })

  kept_endings = tx.keeps_rule("a summit only ends by itself when it can't go on", has_run_out)
  proved require kept_endings

  in_order = all_edits(before, after, (code, was, now) => {
    turn_is_next(was, now, dealt_turns(after, code))
  })

  kept_order = tx.keeps_rule("the turn on the floor is the next one that was dealt", in_order)
  proved require kept_order
}

// Once there's an answer, play_rules.stet keeps its turn on the floor until the ruling.
fn turn_is_next(was: Summit, now: Summit, turns: [Turn]) -> Bool {
  :translating(handed) = now.stage else return true
  if now.stage == was.stage and now.delegates == was.delegates { return true }
  if was.stage is :gathering { return now.delegates.size >= 2 and turns.first() == handed }
  now.present_ids().size >= 2
    and owed_turn(turns, first_unanswered(was), now.present_ids()) == handed
}

fn ending_is_due(was: Summit, now: Summit, turns: [Turn]) -> Bool {
  :over(ending) = now.stage else return true
  if was.stage is :gathering { return false }
  match ending {
    :completed => owed_turn(turns, first_unanswered(was), now.present_ids()) is none
    :deserted => now.present_ids().size < 2
    :adjourned => true  // summit_rules.stet leaves this to the host.
  }
}

// The first turn with this number or a later one whose speaker is still at the table.
pub fn owed_turn(turns: [Turn], number: Int, present_ids: [Text]) -> Turn? {
  turns.first_where(turn => turn.number >= number and present_ids.has(turn.speaker_id))
}

fn first_unanswered(summit: Summit) -> Int {
  match summit.stage {
    :translating(turn) => turn.number
    :responding(speech) => speech.turn.number + 1
    :gathering | :over(_) => 0
  }
}

fn dealt_turns(db: State, code: Str) -> List<Turn> { deal_rules.script_of(db, code)?.turns else [] }
