// What inventions earn. Prizes aren't saved. They're read off a summit that's over, which never
// changes, so they can't be paid twice.
import ../share/spelling { is_same_meaning }
import ./language { Entry }
import ./phrasebook
import ./rulings { author_of, phrasebook_entry }
import ./summit { Summit }

// Returns whoever is paid for this word, if anyone is.
pub fn payee(summit: Summit, original: Entry) -> Text? {
  claim every id: Text { (result == id) == is_paid(summit, original, id) }

  if not summit.terms.is_high_stakes or summit.stage is not :over(_) { return none }
  if phrasebook.overruling(summit.rulings, original) is none { return none }
  author_of(summit.rulings, original.word)
}

// This has an author once for each word that they're paid for.
pub fn payee_ids(summit: Summit, originals: [Entry]) -> List<Text> {
  claim every id: Text {
    2 * result.count(it => it == id) == earned(summit, originals, id)
  }

  originals.filter_map(original => payee(summit, original))
}

// No invention goes unpaid or is paid to two people, and only someone whose answer for the word was
// accepted is paid for it.
pub proof fn each_is_paid_once(summit: Summit, original: Entry) {
  spec paid_id = payee(summit, original)
  claim (paid_id is not none) == (is_due(summit) and has_changed(summit, original))
  claim every id: Text {
    if is_paid(summit, original, id) {
      paid_id == id and any it in summit.rulings {
        it.verdict is :accepted and it.turn.word == original.word and it.turn.speaker_id == id
      }
    }
  }
}

// ## What the claims mean

spec fn is_due(summit: Summit) -> Bool { summit.terms.is_high_stakes and summit.stage is :over(_) }

spec fn has_changed(summit: Summit, original: Entry) -> Bool {
  phrasebook_entry(summit.rulings, original.word) is some(entry)
    and not is_same_meaning(entry.answer, original.meaning)
}

pub spec fn is_paid(summit: Summit, original: Entry, id: Str) -> Bool {
  is_due(summit)
    and has_changed(summit, original)
    and author_of(summit.rulings, original.word) == id
}

pub spec fn earned(summit: Summit, originals: [Entry], id: Str) -> Int {
  2 * originals.count(original => is_paid(summit, original, id))
}
