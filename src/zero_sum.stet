// The proof that a table's total reputation from play never changes. None of this runs.
import ./reputation { points_won, score }
import ./rulings { Ruling }

// soundness.stet shows that every summit meets the `require`.
pub proof fn total_never_changes(rulings: [Ruling], ids: [Text]) {
  require ids.all_distinct(id => id) and every ruling in rulings { ruling.is_among(ids) }
  claim ids.sum(id => score(rulings, id)) == 10 * ids.size

  if rulings.last() is some(latest) {
    earlier = rulings[..rulings.size - 1]
    total_never_changes(earlier, ids)
    ruling_adds_nothing(latest, ids)
    splits_off_latest(rulings, ids)
  }
}

proof fn splits_off_latest(rulings: [Ruling], ids: [Text]) {
  require rulings.size > 0
  claim ids.sum(id => score(rulings, id))
    == ids.sum(id => score(rulings[..rulings.size - 1], id))
      + ids.sum(id => points_won(rulings[rulings.size - 1], id))
}

proof fn ruling_adds_nothing(ruling: Ruling, ids: [Text]) {
  require ids.all_distinct(id => id) and ruling.is_among(ids)
  claim ids.sum(id => points_won(ruling, id)) == 0

  each_is_counted_once([ruling.turn.speaker_id], ids)
  each_is_counted_once(ruling.challenger_ids, ids)
  sum_by_side(ruling, ids)
}

proof fn sum_by_side(ruling: Ruling, ids: [Text]) {
  require not ruling.challenger_ids.has(ruling.turn.speaker_id)

  spec net = count_among([ruling.turn.speaker_id], ids) * ruling.challenger_ids.size
    - count_among(ruling.challenger_ids, ids)
  claim ids.sum(id => points_won(ruling, id)) == match ruling.verdict {
    :accepted => 0
    :upheld => net
    :exposed => -net
  }
}

spec fn count_among(chosen: [Text], ids: [Text]) -> Int { ids.count(id => chosen.has(id)) }

proof fn each_is_counted_once(chosen: [Text], ids: [Text]) {
  require ids.all_distinct(id => id) and chosen.all_distinct(id => id)
  require every id in chosen { ids.has(id) }
  claim count_among(chosen, ids) == chosen.size

  found = ids.filter(id => chosen.has(id))
  pigeonhole(found, id => id, chosen)
  pigeonhole(chosen, id => id, found)
}
