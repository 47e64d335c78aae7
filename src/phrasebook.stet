// The language as delegates know it: the public phrasebook, and their own notes beside it.
import ../share/spelling { is_same_meaning }
import ./language { Entry }
import ./rulings { Ruling, Speech, author_of, judge, phrasebook_entry }

pub data Phrase { word: Text, meaning: Text, author_id: Text }

// `overruled_by` is the phrasebook's meaning, if that isn't the one that they were taught.
pub data Note { key word: Text, taught: Text, overruled_by: Text? }

// The entries that are in force, newest first.
pub fn entries(rulings: [Ruling]) -> List<Phrase> {
  claim is_in_force(result, rulings)

  in_force = rulings.filter(ruling => phrasebook_entry(rulings, ruling.turn.word) == ruling)
  in_force.reversed().map(ruling => Phrase {
    word: ruling.turn.word,
    meaning: ruling.answer,
    author_id: author_of(rulings, ruling.turn.word) else panic("every entry has an author"),
  })
}

// Returns what the word means now, if the phrasebook has changed that.
pub fn overruling(rulings: [Ruling], original: Entry) -> Text? {
  claim is_correction(result, original.meaning, phrasebook_entry(rulings, original.word))

  answer = (try phrasebook_entry(rulings, original.word)).answer
  if is_same_meaning(answer, original.meaning) { none } else { answer }
}

pub fn notes(rulings: [Ruling], vocabulary: [Entry]) -> List<Note> {
  claim are_notes_on(result, vocabulary)
  claim every note in result {
    is_correction(note.overruled_by, note.taught, phrasebook_entry(rulings, note.word))
  }

  vocabulary.sorted_by(entry => entry.word[..]).map(entry => Note {
    word: entry.word,
    taught: entry.meaning,
    overruled_by: overruling(rulings, entry),
  })
}

// ## What the claims mean

// `shown` has every entry that the judge would look up, and no other, each with its author.
pub spec fn is_in_force(shown: [Phrase], rulings: [Ruling]) -> Bool {
  (every it in shown {
    phrasebook_entry(rulings, it.word) is some(entry)
      and it.meaning == entry.answer
      and author_of(rulings, it.word) == it.author_id
  })
    and every word: Text {
      if phrasebook_entry(rulings, word) is not none {
        any it in shown { it.word == word }
      }
    }
}

// A meaning is overruled exactly when its word's entry has a different one, and then by that one.
pub spec fn is_correction(overruled_by: Text?, meaning: Str, entry: Ruling?) -> Bool {
  match entry {
    some(ruling) if not is_same_meaning(ruling.answer, meaning) => overruled_by == ruling.answer
    else => overruled_by is none
  }
}

pub spec fn are_notes_on(shown: [Note], vocabulary: [Entry]) -> Bool {
  shown.size == vocabulary.size
    and (every it in vocabulary {
      any note in shown { (note.word, note.taught) == (it.word, it.meaning) }
    })
    and every note in shown {
      any it in vocabulary { (note.word, note.taught) == (it.word, it.meaning) }
    }
}

// Nobody is misled by the phrasebook that they're shown. A challenge is judged by its meaning for
// the word, and by the original if it has none.
pub proof fn never_misleads(
  shown: [Phrase],
  rulings: [Ruling],
  speech: Speech,
  original: Str,
  challenger_ids: [Text],
) {
  require is_in_force(shown, rulings) and not challenger_ids.is_empty()

  spec is_upheld = judge(rulings, speech, original, challenger_ids).verdict is :upheld
  claim every entry in shown {
    if entry.word == speech.turn.word { is_upheld == is_same_meaning(speech.answer, entry.meaning) }
  }

  claim if (every entry in shown { entry.word != speech.turn.word }) {
    is_upheld == is_same_meaning(speech.answer, original)
  }
}
