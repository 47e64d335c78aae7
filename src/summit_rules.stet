// How a summit may change, from `was` to `now`, when `user_id` changes it. `State.rules` holds
// every mutation to these.
import ./summit { Summit }

pub fn comes_and_goes_by_host(was: Summit?, now: Summit?, user_id: Str) -> Bool {
  match (was, now) {
    (none, some(added)) => added == Summit(user_id, added.terms, added.convened_at)
    (some(removed), none) => removed.host_id == user_id and removed.stage is :gathering
    else => true
  }
}

pub fn host_is_in_charge(was: Summit, now: Summit, user_id: Str) -> Bool {
  is_begun = was.stage is :gathering and now.stage is not :gathering
  is_adjourned = now.stage is :over(:adjourned) and now.stage != was.stage
  needs_host = is_begun or is_adjourned or now.terms != was.terms
  now.host_id == was.host_id and (user_id == was.host_id or not needs_host)
}

pub fn seats_are_personal(was: Summit, now: Summit, user_id: Str) -> Bool {
  now.delegates.all(it => it.id == user_id or was.delegates.has(it))
    and (user_id == was.host_id
      or was.delegates.all(it => it.id == user_id or now.delegates.has(it)))
}

pub fn lineup_is_fixed(was: Summit, now: Summit) -> Bool {
  if was.stage is :gathering { return true }
  now.stage is not :gathering
    and now.terms == was.terms
    and now.delegate_ids() == was.delegate_ids()
    and was.delegates.all(it => not it.has_left or now.delegates.has(it))
}
