// What a member could look up for themselves, in their notes, the phrasebook and the minutes. It's
// given nothing else, so it can't show a secret.
import ../share/glossary { Gloss }
import ./language { Entry }
import ./rulings { Ruling, phrasebook_entry }

// Each word whose meaning they know, once and in alphabetical order.
pub fn glosses(rulings: [Ruling], vocabulary: [Entry]) -> List<Gloss> {
  words = Set.of(rulings.map(it => it.turn.word) + vocabulary.map(it => it.word))
  words.into_list().sorted().filter_map(word => {
    Gloss { word, meaning: try known_meaning(rulings, vocabulary, word) }
  })
}

// A word that isn't in the phrasebook has its original meaning, which an upheld answer has shown to
// everyone. An exposed one has only shown what the word doesn't mean.
fn known_meaning(rulings: [Ruling], vocabulary: [Entry], word: Str) -> Text? {
  if phrasebook_entry(rulings, word) is some(entry) { return entry.answer }
  if vocabulary.first_where(it => it.word == word) is some(taught) { return taught.meaning }
  rulings.first_where(it => it.turn.word == word and it.verdict is :upheld)?.answer
}
