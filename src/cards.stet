// Challenge cards, for a high-stakes summit. They aren't saved. They're read off the rulings, so a
// card can't show a challenge before its ruling does.
import ./rulings { Ruling }

// Whether they've challenged since they last spoke.
pub fn is_spent(rulings: [Ruling], id: Str) -> Bool {
  claim result == (any i in 0..rulings.size {
    rulings[i].challenger_ids.has(id) and not speaks_in(rulings, id, i + 1, rulings.size)
  })

  latest = rulings.last_where(it => it.turn.speaker_id == id or it.challenger_ids.has(id))
  latest is some(ruling) and ruling.challenger_ids.has(id)
}

spec fn speaks_in(rulings: [Ruling], id: Str, from: Int, to: Int) -> Bool {
  any i, ruling in rulings { from <= i < to and ruling.turn.speaker_id == id }
}
