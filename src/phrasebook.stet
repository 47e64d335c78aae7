// The language as delegates know it: the public phrasebook, and their own notes beside it.
import ./language { Entry }
import ./rulings { Ruling, is_same_meaning, phrasebook_entry }

// `overruled_by` is the phrasebook's meaning, if that isn't the one that they were taught.
pub data Note { key word: Text, taught: Text, overruled_by: Text? }

// The rulings that are in force, newest first.
pub fn entries(rulings: [Ruling]) -> List<Ruling> {
  rulings.filter(ruling => phrasebook_entry(rulings, ruling.turn.word) == ruling).reversed()
}

// Returns what the word means now, if the phrasebook has changed that.
pub fn overruling(rulings: [Ruling], original: Entry) -> Text? {
  answer = (try phrasebook_entry(rulings, original.word)).answer
  if is_same_meaning(answer, original.meaning) { none } else { answer }
}

pub fn notes(rulings: [Ruling], vocabulary: [Entry]) -> List<Note> {
  vocabulary.sorted_by(entry => entry.word[..]).map(entry => Note {
    word: entry.word,
    taught: entry.meaning,
    overruled_by: overruling(rulings, entry),
  })
}
