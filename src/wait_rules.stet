// How a wait is timed, and when it can be cut short. `State.rules` holds every mutation to these.
// `was` is a summit before a change, and `now` is the same one after it.
import server/saved_state
import ./state { State, all_edits }
import ./summit { Summit }

pub fn keep(before: State, after: State, edit tx: saved_state.Tx) {
  is_timed = all_edits(before, after, (_, was, now) => wait_is_timed(was, now, tx.now))
  kept_time =
    tx.keeps_rule("each word and answer starts a wait, which is never restarted", is_timed)
  proved require kept_time

  were_late = all_edits(before, after, (code, was, now) => {
    all_put_out(was, now, id => has_had_five_minutes(before, code, was, id, tx.now))
  })

  kept_patience =
    tx.keeps_rule("nobody is put out until they've been awaited for five minutes", were_late)
  proved require kept_patience

  by_the_table = all_edits(before, after, (code, was, now) => {
    all_put_out(was, now, _ => is_kept_waiting(before, code, was, tx.user_id))
  })

  kept_standing = tx.keeps_rule("only someone who is kept waiting puts anyone out", by_the_table)
  proved require kept_standing
}

fn wait_is_timed(was: Summit, now: Summit, time: Moment) -> Bool {
  if now.stage != was.stage { return now.stage_began_at == time }
  now.stage_began_at == was.stage_began_at
    or (was.stage_began_at is none and now.stage_began_at == time)
}

// Tests the id of each delegate whom the change has put out.
fn all_put_out(was: Summit, now: Summit, rule: fn(Str) -> Bool) -> Bool {
  now.delegates.all(it => not it.was_put_out or was.delegates.has(it) or rule(it.id))
}

fn has_had_five_minutes(db: State, code: Str, summit: Summit, id: Str, time: Moment) -> Bool {
  start = summit.stage_began_at else return false
  db.is_awaiting(code, summit, id) and time - start >= 5m
}

fn is_kept_waiting(db: State, code: Str, summit: Summit, id: Str) -> Bool {
  (id == summit.host_id or summit.present_ids().has(id)) and not db.is_awaiting(code, summit, id)
}
