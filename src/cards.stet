// Challenge cards, for a high-stakes summit. They aren't saved. They're read off the rulings, so a
// card can't show a challenge before its ruling does.
import ./rulings { Ruling }

// Whether they've challenged since they last spoke.
pub fn is_spent(rulings: [Ruling], id: Str) -> Bool {
  claim result == (any i in 0..rulings.size {
    rulings[i].challenger_ids.has(id) and not speaks_in(rulings, id, i + 1, rulings.size)
  })

  latest = rulings.last_where(it => it.turn.speaker_id == id or it.challenger_ids.has(id))
  latest is some(ruling) and ruling.challenger_ids.has(id)
}

// Between any two of a delegate's challenges, they were handed a word.
pub spec fn are_spaced(rulings: [Ruling]) -> Bool {
  every first in 0..rulings.size {
    every second in first + 1..rulings.size {
      every id in rulings[second].challenger_ids {
        if rulings[first].challenger_ids.has(id) { speaks_in(rulings, id, first + 1, second) }
      }
    }
  }
}

pub proof fn stay_spaced(rulings: [Ruling]) {
  require rulings.size > 0

  spec earlier = rulings[..rulings.size - 1]
  spec challenger_ids = rulings[rulings.size - 1].challenger_ids
  claim if are_spaced(earlier) and (every id in challenger_ids { not is_spent(earlier, id) }) {
    are_spaced(rulings)
  }

  prove every id: Text, from: Int, to: Int {
    if speaks_in(earlier, id, from, to) { speaks_in(rulings, id, from, to) }
  }
}

spec fn speaks_in(rulings: [Ruling], id: Str, from: Int, to: Int) -> Bool {
  any i, ruling in rulings { from <= i < to and ruling.turn.speaker_id == id }
}
