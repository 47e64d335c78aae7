// Who may set a summit up, and what's fixed once it begins. `State.rules` holds every mutation to
// these. `was` is a summit before a change, and `now` is the same one after it.
import server/saved_state
import ./state { State, all_edits }
import ./summit { Delegate, Summit }

pub fn keep(before: State, after: State, edit tx: saved_state.Tx) {
  by_host = after.summits.all_changes(before.summits, (_, was, now) => {
    comes_and_goes_by_host(was, now, tx.user_id)
  })

  kept_hosting =
    tx.keeps_rule("a summit is only added or removed by its host, before it begins", by_host)
  proved require kept_hosting

  in_charge = all_edits(before, after, (_, was, now) => host_is_in_charge(was, now, tx.user_id))
  kept_charge = tx.keeps_rule("only the host runs a summit", in_charge)
  proved require kept_charge

  own_rematch = after.rematches.all_changes(before.rematches, (code, _, _) => {
    before.summits.get(code)?.host_id == tx.user_id
  })

  kept_rematches = tx.keeps_rule("only the host calls a rematch", own_rematch)
  proved require kept_rematches

  same_game = after.rematches.all_changes(before.rematches, (code, _, next_code) => {
    next_code is some(next) and is_rematch(before, after, code, next)
  })

  kept_terms = tx.keeps_rule("a rematch is a new summit on the terms of one that's over", same_game)
  proved require kept_terms

  own_seat = all_edits(before, after, (_, was, now) => seats_are_personal(was, now, tx.user_id))
  kept_seats =
    tx.keeps_rule("delegates come and go by their own choice, unless removed or put out", own_seat)
  proved require kept_seats

  same_lineup = all_edits(before, after, (_, was, now) => lineup_is_fixed(was, now))
  kept_lineup = tx.keeps_rule("the terms and seats are fixed once a summit begins", same_lineup)
  proved require kept_lineup

  stay_out = all_edits(before, after, (_, was, now) => removals_are_final(was, now, tx.user_id))
  kept_removals = tx.keeps_rule("those whom the host removes are barred, and nobody else", stay_out)
  proved require kept_removals
}

fn comes_and_goes_by_host(was: Summit?, now: Summit?, user_id: Str) -> Bool {
  match (was, now) {
    (none, some(added)) => added == Summit(user_id, added.terms, added.convened_at)
    (some(removed), none) => removed.host_id == user_id and removed.stage is :gathering
    else => true
  }
}

fn is_rematch(before: State, after: State, code: Str, next_code: Str) -> Bool {
  ended = before.summits.get(code) else return false
  ended.stage is :over(_)
    and not before.summits.has(next_code)
    and after.summits.get(next_code)?.terms == ended.terms
}

fn host_is_in_charge(was: Summit, now: Summit, user_id: Str) -> Bool {
  is_begun = was.stage is :gathering and now.stage is not :gathering
  is_adjourned = now.stage is :over(:adjourned) and now.stage != was.stage
  needs_host = is_begun or is_adjourned or now.terms != was.terms
  now.host_id == was.host_id and (user_id == was.host_id or not needs_host)
}

// wait_rules.stet says who can be put out, and by whom.
fn seats_are_personal(was: Summit, now: Summit, user_id: Str) -> Bool {
  now.delegates.all(
    it => it.id == user_id or was.delegates.any(seated => is_same_or_put_out(seated, it))
  )
    and (user_id == was.host_id
      or was.delegates.all(it => it.id == user_id or now.is_seated(it.id)))
}

fn is_same_or_put_out(was: Delegate, now: Delegate) -> Bool {
  now == was or now == Delegate { ..was, has_left: true, was_put_out: true }
}

fn lineup_is_fixed(was: Summit, now: Summit) -> Bool {
  if was.stage is :gathering { return true }
  now.stage is not :gathering
    and now.terms == was.terms
    and now.delegate_ids() == was.delegate_ids()
    and was.delegates.all(it => not it.has_left or now.delegates.has(it))
}

fn removals_are_final(was: Summit, now: Summit, user_id: Str) -> Bool {
  just_removed = was.delegate_ids().filter(id => id != user_id and not now.is_seated(id))
  kept = was.removed_ids.size
  kept <= now.removed_ids.size
    and now.removed_ids[..kept] == was.removed_ids
    and just_removed.all(id => now.removed_ids.has(id))
    and now.removed_ids[kept..].all(id => just_removed.has(id))
    and now.delegates.all(it => was.is_seated(it.id) or not now.removed_ids.has(it.id))
}
