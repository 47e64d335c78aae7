// Everything that's left to chance is settled here, as a summit begins.
import ../share/terms { Terms }
import ./chance
import ./language { Entry }
import ./lists { has_no_repeats }
import ./rulings { Turn }

const words_taught = 4

// What only the interpreter knows: what each word means, and who will be handed which.
pub data Script { dictionary: List<Entry>, turns: List<Turn> }

pub data Vocabulary { entries: List<Entry> }

pub data Deal { script: Script, vocabularies: Map<Text, Vocabulary> }  // by delegate id

pub fn Script.original_meaning(self, word: Str) -> Text? {
  claim (result is none) == (every entry in @dictionary { entry.word != word })
  claim if @dictionary.all_distinct(entry => entry.word) {
    every entry in @dictionary {
      if entry.word == word { result == entry.meaning }
    }
  }

  @dictionary.first_where(entry => entry.word == word)?.meaning
}

// Each meaning has a word of its own, and each delegate is handed one a round, in order of seating.
pub fn Script.fits(self, terms: Terms, delegate_ids: [Text]) -> Bool {
  @dictionary.map(entry => entry.meaning) == terms.meanings
    and has_no_repeats(@dictionary.map(entry => entry.word))
    and @turns.size == terms.rounds * delegate_ids.size
    and every i, turn in @turns { is_in_place(turn, i, delegate_ids, @dictionary) }
}

fn is_in_place(turn: Turn, at: Size, delegate_ids: [Text], dictionary: [Entry]) -> Bool {
  turn.number == at
    and not delegate_ids.is_empty()
    and turn.speaker_id == delegate_ids[at % delegate_ids.size]
    and dictionary.any(entry => entry.word == turn.word)
}

// It's four different words, each with the meaning that a challenge would be judged by.
pub fn Vocabulary.agrees_with(self, script: Script) -> Bool {
  @entries.size == 4
    and has_no_repeats(@entries.map(entry => entry.word))
    and @entries.all(entry => script.original_meaning(entry.word) == entry.meaning)
}

spec fn Vocabulary.is_drawn_from(self, dictionary: [Entry]) -> Bool {
  @entries.size == 4
    and @entries.all_distinct(entry => entry.word)
    and every entry in @entries { dictionary.has(entry) }
}

pub spec fn Deal.fits(self, terms: Terms, delegate_ids: [Text]) -> Bool {
  @script.fits(terms, delegate_ids)
    and (every id in delegate_ids { @vocabularies.has(id) })
    and every id, taught in @vocabularies { delegate_ids.has(id) and taught.agrees_with(@script) }
}

pub fn Deal.new(terms: Terms, delegate_ids: [Text]) -> Deal {
  claim result.fits(terms, delegate_ids)

  dictionary = language.invent(terms.meanings)
  var vocabularies = Map<Text, Vocabulary>()
  for seat, id in delegate_ids {
    invariant every earlier in delegate_ids[..seat] { vocabularies.has(earlier) }
    invariant every owner, taught in vocabularies {
      delegate_ids.has(owner) and taught.is_drawn_from(dictionary)
    }

    vocabularies[id] = Vocabulary { entries: chance.sample(dictionary, words_taught) }
  }

  var turns = List<Turn>()
  for number in 0..terms.rounds * delegate_ids.size {
    invariant turns.size == number
    invariant every i, turn in turns { is_in_place(turn, i, delegate_ids, dictionary) }

    speaker_id = delegate_ids[number % delegate_ids.size]
    vocabulary = vocabularies.get(speaker_id) else panic("every delegate was taught")
    spoken = turns.map(turn => turn.word)

    // A word has to come back now and then, or the phrasebook would never matter.
    is_revisited = number >= delegate_ids.size and chance.one_in(5)
    word = if is_revisited { chance.pick(spoken) } else { new_word(dictionary, vocabulary, spoken) }
    turns.push(Turn { number, speaker_id, word })
  }

  Deal { script: Script { dictionary, turns }, vocabularies }
}

// It's an even chance that the speaker was taught the word. If it were drawn from the whole
// dictionary, they'd nearly always be bluffing, and everyone would always challenge. A word that's
// been spoken is used only if there's no other of the right kind.
fn new_word(dictionary: [Entry], vocabulary: Vocabulary, spoken: [Text]) -> Text {
  claim dictionary.any(entry => entry.word == result)

  is_taught = chance.one_in(2)
  words = dictionary.filter(it => vocabulary.entries.has(it) == is_taught).map(it => it.word)
  fresh = words.filter(word => not spoken.has(word))
  if fresh.is_empty() { chance.pick(words) } else { chance.pick(fresh) }
}
