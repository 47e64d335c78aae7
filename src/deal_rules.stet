// When a deal may be saved, and what has to be in it. `State.rules` holds every mutation to these.
import server/private_rows
import server/saved_state
import ./deal { Script, Vocabulary }
import ./state { State, all_edits }
import ./summit { Summit }

pub fn keep(before: State, after: State, edit tx: saved_state.Tx) {
  same_deal = after.scripts.all_old_rows(before.scripts, _ => false)
    and after.vocabularies.all_old_rows(before.vocabularies, _ => false)
  kept_deal = tx.keeps_rule("what was dealt never changes", same_deal)
  proved require kept_deal

  only_at_start = after.scripts.all_changes(
    before.scripts,
    (code, _, _) => is_beginning(before, after, code),
  )
    and after.vocabularies.all_changes(before.vocabularies, (key, _, _) => {
      is_beginning(before, after, key.0)
    })

  kept_timing = tx.keeps_rule("nothing is dealt except as a summit begins", only_at_start)
  proved require kept_timing

  only_delegates = after.vocabularies.all_changes(before.vocabularies, (key, _, _) => {
    (code, delegate_id) = key
    after.summits.get(code) is some(summit) and summit.is_seated(delegate_id)
  })

  kept_pupils = tx.keeps_rule("only delegates are taught", only_delegates)
  proved require kept_pupils

  is_whole = all_edits(before, after, (code, _, now) => {
    not is_beginning(before, after, code) or is_fully_dealt(after, code, now)
  })

  kept_whole = tx.keeps_rule("a summit begins with a deal that fits it", is_whole)
  proved require kept_whole
}

fn is_beginning(before: State, after: State, code: Str) -> Bool {
  (some(was), some(now)) = (before.summits.get(code), after.summits.get(code)) else return false
  was.stage is :gathering and now.stage is not :gathering
}

fn is_fully_dealt(db: State, code: Str, summit: Summit) -> Bool {
  script = script_of(db, code) else return false
  script.fits(summit.terms, summit.delegate_ids()) and summit.delegate_ids().all(id => {
    vocabulary_of(db, code, id) is some(taught) and taught.agrees_with(script)
  })
}

// ## Secrets
// The claim in main.stet lets only `State.rules` reach these. Each returns none for a row that has
// the wrong owner.

pub fn script_of(db: State, code: Str) -> Script? {
  stored = try db.scripts.get(code)
  stored.read(private_rows.read_as(code))
}

fn vocabulary_of(db: State, code: Str, delegate_id: Str) -> Vocabulary? {
  stored = try db.vocabularies.get((code, delegate_id))
  stored.read(private_rows.read_as(delegate_id))
}
