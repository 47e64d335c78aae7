// What a member could look up for themselves, in their notes, the phrasebook and the minutes. It's
// given nothing else, so it can't show a secret.
import ../share/glossary { Gloss }
import ./language { Entry }
import ./rulings { Ruling, phrasebook_entry }

// Each word whose meaning they know, once and in alphabetical order. An exposed answer only
// shows what its word doesn't mean.
pub fn glosses(rulings: [Ruling], vocabulary: [Entry]) -> List<Gloss> {
  claim are_glosses_of(result, rulings, vocabulary)

  settled = rulings.filter(it => it.verdict is not :exposed).map(it => it.turn.word)
  words = Set.of(settled + vocabulary.map(it => it.word)).into_list().sorted()
  prove words.all_distinct(it => it)
  prove every i in 1..words.size { words[i - 1] < words[i] }
  prove every taught in vocabulary { words.has(taught.word) }
  prove every ruling in rulings { ruling.verdict is :exposed or words.has(ruling.turn.word) }
  words.map(word => Gloss { word, meaning: meaning_now(rulings, vocabulary, word) })
}

// A word that isn't in the phrasebook has its original meaning, which an upheld answer has shown to
// everyone.
fn meaning_now(rulings: [Ruling], vocabulary: [Entry], word: Str) -> Text {
  claim can_be_looked_up(word, result, rulings, vocabulary)

  if phrasebook_entry(rulings, word) is some(entry) { return entry.answer }
  if vocabulary.first_where(it => it.word == word) is some(taught) { return taught.meaning }
  rulings.first_where(it => it.turn.word == word and it.verdict is :upheld)?.answer
    else panic("the word was taught, accepted or upheld")
}

// ## What the claims mean

// `shown` has each word that was taught, accepted or upheld, once and in alphabetical order, and
// nothing that can't be looked up.
pub spec fn are_glosses_of(shown: [Gloss], rulings: [Ruling], vocabulary: [Entry]) -> Bool {
  words = shown.map(it => it.word)
  (every gloss in shown {
    can_be_looked_up(gloss.word, gloss.meaning, rulings, vocabulary)
  })
    and (every taught in vocabulary { words.has(taught.word) })
    and (every ruling in rulings { ruling.verdict is :exposed or words.has(ruling.turn.word) })
    and every i in 1..shown.size { shown[i - 1].word < shown[i].word }
}

spec fn can_be_looked_up(word: Str, meaning: Str, rulings: [Ruling], vocabulary: [Entry]) -> Bool {
  if phrasebook_entry(rulings, word) is some(entry) { return meaning == entry.answer }
  (any it in vocabulary { it.word == word and it.meaning == meaning }) or any it in rulings {
    it.verdict is :upheld and it.turn.word == word and it.answer == meaning
  }
}
