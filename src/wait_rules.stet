// How a wait is timed, which `State.rules` holds every mutation to. `was` is a summit before a
// change, and `now` is the same one after it.
import server/saved_state
import ./state { State, all_edits }
import ./summit { Summit }

pub fn keep(before: State, after: State, edit tx: saved_state.Tx) {
  is_timed = all_edits(before, after, (_, was, now) => wait_is_timed(was, now, tx.now))
  kept_time =
    tx.keeps_rule("each word and answer starts a wait, which is never restarted", is_timed)
  proved require kept_time
}

fn wait_is_timed(was: Summit, now: Summit, time: Moment) -> Bool {
  if now.stage != was.stage { return now.stage_began_at == time }
  now.stage_began_at == was.stage_began_at
    or (was.stage_began_at is none and now.stage_began_at == time)
}
