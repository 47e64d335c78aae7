// How a summit follows its script, which `State.rules` holds every mutation to. `was` is a summit
// before a change, and `now` is the same one after it.
import server/private_rows
import server/saved_state
import ./rulings { Turn }
import ./state { State, all_edits }
import ./summit { Summit }

pub fn keep(before: State, after: State, edit tx: saved_state.Tx) {
  has_run_out = all_edits(before, after, (code, was, now) => {
    ending_is_due(was, now, dealt_turns(after, code))
  })

  kept_endings = tx.keeps_rule("a summit only ends by itself when it can't go on", has_run_out)
  proved require kept_endings
}

fn ending_is_due(was: Summit, now: Summit, turns: [Turn]) -> Bool {
  :over(ending) = now.stage else return true
  if was.stage is :gathering { return false }
  match ending {
    :completed => not turns.any(turn => is_owed(turn, was, now))
    :deserted => now.present_ids().size < 2
    :adjourned => true  // summit_rules.stet leaves this to the host.
  }
}

// A turn is owed if play hasn't passed it, and its speaker is still at the table.
fn is_owed(turn: Turn, was: Summit, now: Summit) -> Bool {
  is_to_come = match was.stage {
    :gathering => true
    :translating(unanswered) => turn.number >= unanswered.number
    :responding(speech) => turn.number > speech.turn.number
    :over(_) => false
  }

  is_to_come and now.present_ids().has(turn.speaker_id)
}

fn dealt_turns(db: State, code: Str) -> List<Turn> {
  stored = db.scripts.get(code) else return []
  stored.read(private_rows.read_as(code))?.turns else []
}
