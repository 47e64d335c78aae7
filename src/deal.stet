// Everything that's left to chance is settled here, as a summit begins.
import ../share/terms { Terms }
import ./chance
import ./language { Entry }
import ./rulings { Turn }

const words_taught = 4

// What only the interpreter knows: what each word means, and who will be handed which.
pub data Script { dictionary: List<Entry>, turns: List<Turn> }

pub data Vocabulary { entries: List<Entry> }

pub data Deal { script: Script, vocabularies: Map<Text, Vocabulary> }  // by delegate id

pub fn Script.original_meaning(self, word: Str) -> Text? {
  @dictionary.first_where(entry => entry.word == word)?.meaning
}

pub fn Deal.new(terms: Terms, delegate_ids: [Text]) -> Deal {
  dictionary = language.invent(terms.meanings)
  var vocabularies = Map<Text, Vocabulary>()
  for id in delegate_ids {
    vocabularies[id] = Vocabulary { entries: chance.sample(dictionary, words_taught) }
  }

  var turns = List<Turn>()
  for round in 0..terms.rounds {
    for speaker_id, vocabulary in vocabularies {
      spoken = turns.map(turn => turn.word)

      // A word has to come back now and then, or the phrasebook would never matter.
      is_revisited = round > 0 and chance.one_in(5)
      word = if is_revisited {
        chance.pick(spoken)
      } else {
        new_word(dictionary, vocabulary, spoken)
      }

      turns.push(Turn { number: turns.size, speaker_id, word })
    }
  }

  Deal { script: Script { dictionary, turns }, vocabularies }
}

// It's an even chance that the speaker was taught the word. If it were drawn from the whole
// dictionary, they'd nearly always be bluffing, and everyone would always challenge. A word that's
// been spoken is used only if there's no other of the right kind.
fn new_word(dictionary: [Entry], vocabulary: Vocabulary, spoken: [Text]) -> Text {
  is_taught = chance.one_in(2)
  words = dictionary.filter(it => vocabulary.entries.has(it) == is_taught).map(it => it.word)
  fresh = words.filter(word => not spoken.has(word))
  if fresh.is_empty() { chance.pick(words) } else { chance.pick(fresh) }
}
