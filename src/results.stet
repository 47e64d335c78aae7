// How a summit turned out.
import ../share/spelling { is_same_meaning }
import ./language { Entry }
import ./phrasebook
import ./prizes
import ./reputation
import ./rulings { Ruling }
import ./summit { Summit }

pub data Results { standings: List<Standing>, words: List<WordFate> }

// Those who tie share a place, and someone who left has none. `total` is their reputation from play
// and their `prize`.
pub data Standing {
  key id: Text,
  place: Int?,
  is_winner: Bool,
  inventions: Int,  // High stakes changes what this counts, as `count_inventions` says.
  catches: Int,
  prize: Int,
  total: Int,
}

pub data WordFate { word: Text, original: Text, overruled_by: Text?, payee_id: Text? }

pub spec fn Results.are_true(self, summit: Summit, originals: [Entry]) -> Bool {
  (every id in summit.delegate_ids() {
    any it in @standings { it.id == id }
  }) and every it in @standings { it.is_true(summit, originals) }
}

spec fn Standing.is_true(self, summit: Summit, originals: [Entry]) -> Bool {
  @is_winner == summit.is_won_by(originals, @id)
    and @prize == prizes.earned(summit, originals, @id)
    and @total == summit.total(originals, @id)
}

// `originals` has each word that was ruled on.
pub fn Results.new(summit: Summit, originals: [Entry]) -> Results {
  claim result.are_true(summit, originals)

  payee_ids = prizes.payee_ids(summit, originals)
  winner_ids = summit.winner_ids(originals)
  standings = summit.delegate_ids().map(id => Standing {
    id,
    place: place_of(summit, payee_ids, id),
    is_winner: winner_ids.has(id),
    inventions: count_inventions(summit, originals, payee_ids, id),
    catches: summit.rulings.count(it => it.verdict is :exposed and it.challenger_ids.has(id)),
    prize: reputation.prize(payee_ids, id),
    total: reputation.total(summit.rulings, payee_ids, id),
  })

  Results {
    standings: standings.sorted_by(it => it.place else Int.max_value()),
    words: originals.map(entry => WordFate {
      word: entry.word,
      original: entry.meaning,
      overruled_by: phrasebook.overruling(summit.rulings, entry),
      payee_id: prizes.payee(summit, entry),
    }),
  }
}

fn place_of(summit: Summit, payee_ids: [Text], id: Str) -> Int? {
  contenders = summit.present_ids()
  if not contenders.has(id) { return none }
  total = reputation.total(summit.rulings, payee_ids, id)
  1 + contenders.count(rival => reputation.total(summit.rulings, payee_ids, rival) > total)
}

// At high stakes, these are the entries that they're paid for, so one that was replaced doesn't
// count. Otherwise they're all of their accepted answers that changed a word's meaning, even one
// that changed it back.
fn count_inventions(summit: Summit, originals: [Entry], payee_ids: [Text], id: Str) -> Int {
  if summit.terms.is_high_stakes { return payee_ids.count(it => it == id) }
  changes_made(summit.rulings, originals, id)
}

fn changes_made(history: [Ruling], originals: [Entry], id: Str) -> Int {
  var changes = 0
  for i, ruling in history {
    if ruling.turn.speaker_id == id and changed_the_language(history[..i], ruling, originals) {
      changes += 1
    }
  }

  changes
}

fn changed_the_language(earlier: [Ruling], ruling: Ruling, originals: [Entry]) -> Bool {
  original = originals.first_where(it => it.word == ruling.turn.word) else panic("it was ruled on")
  meaning_then = phrasebook.overruling(earlier, original) else original.meaning
  ruling.verdict is :accepted and not is_same_meaning(ruling.answer, meaning_then)
}
