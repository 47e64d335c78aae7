// How a summit turned out.
import ./language { Entry }
import ./phrasebook
import ./reputation
import ./rulings { Ruling, is_same_meaning }
import ./summit { Summit }

pub data Results { standings: List<Standing>, words: List<WordFate> }

// Those who tie share a place, and someone who left has none.
pub data Standing { key id: Text, place: Int?, is_winner: Bool, inventions: Int, catches: Int }

pub data WordFate { word: Text, original: Text, overruled_by: Text? }

pub spec fn Results.names_the_winners(self, summit: Summit) -> Bool {
  (every id in summit.delegate_ids() {
    any it in @standings { it.id == id }
  }) and every it in @standings { it.is_winner == summit.is_won_by(it.id) }
}

// `originals` has each word that was ruled on.
pub fn Results.new(summit: Summit, originals: [Entry]) -> Results {
  claim result.names_the_winners(summit)

  standings = summit.delegate_ids().map(id => standing(summit, originals, id))
  Results {
    standings: standings.sorted_by(it => it.place else Int.max_value()),
    words: originals.map(entry => WordFate {
      word: entry.word,
      original: entry.meaning,
      overruled_by: phrasebook.overruling(summit.rulings, entry),
    }),
  }
}

fn standing(summit: Summit, originals: [Entry], id: Str) -> Standing {
  claim result.id == id and result.is_winner == summit.is_won_by(id)

  history = summit.rulings
  var inventions = 0
  for i, ruling in history {
    if ruling.turn.speaker_id == id and changed_the_language(history[..i], ruling, originals) {
      inventions += 1
    }
  }

  Standing {
    id,
    place: place_of(summit, id),
    is_winner: summit.winner_ids().has(id),
    inventions,
    catches: history.count(it => it.verdict is :exposed and it.challenger_ids.has(id)),
  }
}

fn place_of(summit: Summit, id: Str) -> Int? {
  contenders = summit.present_ids()
  if not contenders.has(id) { return none }
  score = reputation.of(summit.rulings, id)
  1 + contenders.count(rival => reputation.of(summit.rulings, rival) > score)
}

fn changed_the_language(earlier: [Ruling], ruling: Ruling, originals: [Entry]) -> Bool {
  original = originals.first_where(it => it.word == ruling.turn.word) else panic("it was ruled on")
  meaning_then = phrasebook.overruling(earlier, original) else original.meaning
  ruling.verdict is :accepted and not is_same_meaning(ruling.answer, meaning_then)
}
