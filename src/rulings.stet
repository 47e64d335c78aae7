// How an answer is judged, and what that does to the language. The phrasebook isn't saved. It's
// read off the rulings, so the two can't disagree.
import ../share/spelling { is_same_meaning }
import ../share/terms { Meaning, Terms }

// Turns are numbered from 0.
pub data Turn { number: Size, speaker_id: Text, word: Text }

pub data Speech { turn: Turn, answer: Meaning }

pub type Response = accept | challenge

// An answer that's challenged is upheld if it was right, and exposed if it was wrong.
pub type Verdict = accepted | upheld | exposed

pub data Ruling { turn: Turn, answer: Meaning, challenger_ids: List<Text>, verdict: Verdict }

// Its speaker and its challengers are all different, and all among these delegates.
pub spec fn Ruling.is_among(self, delegate_ids: [Text]) -> Bool {
  delegate_ids.has(@turn.speaker_id)
    and @challenger_ids.all_distinct(id => id)
    and every id in @challenger_ids { delegate_ids.has(id) and id != @turn.speaker_id }
}

// Returns the ruling that gave the word its place in the phrasebook, if it has one.
pub fn phrasebook_entry(rulings: [Ruling], word: Str) -> Ruling? {
  claim (result is none) == (every ruling in rulings { not is_acceptance(ruling, word) })
  claim every i in 0..rulings.size {
    if is_last_acceptance(rulings, i, word) { result == rulings[i] }
  }

  rulings.last_where(ruling => ruling.turn.word == word and ruling.verdict is :accepted)
}

// Returns the speaker whose accepted answer put the word's present meaning in the phrasebook.
pub fn author_of(rulings: [Ruling], word: Str) -> Text? {
  claim (result is none) == (phrasebook_entry(rulings, word) is none)
  claim every id: Text {
    (result == id) == (any i in 0..rulings.size {
      gave_present_meaning(rulings, i, word) and rulings[i].turn.speaker_id == id
    })
  }

  var source: Size? = none
  for at, ruling in rulings {
    invariant match source {
      some(i) => gave_present_meaning(rulings[..at], i, word)
      none => every earlier in rulings[..at] { not is_acceptance(earlier, word) }
    }

    proof has_last_acceptance(rulings[..at], word)
    if ruling.turn.word != word or ruling.verdict is not :accepted { continue }
    is_repeat = source is some(first) and is_same_meaning(rulings[first].answer, ruling.answer)
    if not is_repeat { source = at }
  }

  prove every i in 0..rulings.size {
    if source is some(found) and gave_present_meaning(rulings, i, word) { i == found }
  } by {
    if source is some(found) {
      has_one_source(rulings, word, i, found)
      has_one_source(rulings, word, found, i)
    }
  }

  rulings[try source].turn.speaker_id
}

// `original` is what the word meant when the summit began.
pub fn judge(earlier: [Ruling], speech: Speech, original: Str, challenger_ids: [Text]) -> Ruling {
  spec word = speech.turn.word
  spec is_challenged = not challenger_ids.is_empty()
  claim result.turn == speech.turn and result.answer == speech.answer
  claim result.challenger_ids == challenger_ids
  claim (result.verdict is :accepted) == not is_challenged

  // If the word is in the phrasebook, its original meaning counts for nothing.
  claim every i in 0..earlier.size {
    if is_challenged and is_last_acceptance(earlier, i, word) {
      (result.verdict is :upheld) == is_same_meaning(speech.answer, earlier[i].answer)
    }
  }

  claim if is_challenged and (every ruling in earlier { not is_acceptance(ruling, word) }) {
    (result.verdict is :upheld) == is_same_meaning(speech.answer, original)
  }

  // Nobody is ever exposed for reading from the phrasebook.
  claim if phrasebook_entry(earlier, word)?.answer == speech.answer {
    result.verdict is not :exposed
  }

  Speech { turn, answer } = speech
  is_right = match phrasebook_entry(earlier, turn.word) {
    some(entry) => is_same_meaning(answer, entry.answer)
    none => is_same_meaning(answer, original)
  }

  verdict = verdict_for(is_challenged: not challenger_ids.is_empty(), is_right: is_right)
  Ruling { turn, answer, challenger_ids, verdict }
}

// The page marks an answer unless the terms list it. So a marked answer would be exposed whichever
// listed meaning its word had, and an unmarked one would be upheld for one of them.
pub proof fn the_mark_agrees_with_the_judge(terms: Terms, speech: Speech, challenger_ids: [Text]) {
  require not challenger_ids.is_empty()
  claim terms.listed().has(speech.answer) == (any meaning in terms.meanings {
    judge([], speech, meaning, challenger_ids).verdict is :upheld
  })
}

table verdict_for(is_challenged: Bool, is_right: Bool) -> Verdict {
  false | _     => :accepted
  true  | true  => :upheld
  true  | false => :exposed
}

spec fn is_acceptance(ruling: Ruling, word: Str) -> Bool {
  ruling.verdict == :accepted and ruling.turn.word == word
}

spec fn is_last_acceptance(rulings: [Ruling], at: Int, word: Str) -> Bool {
  0 <= at < rulings.size
    and is_acceptance(rulings[at], word)
    and every later in at + 1..rulings.size { not is_acceptance(rulings[later], word) }
}

// It was accepted when the phrasebook didn't already say that, and nothing else has been since.
spec fn gave_present_meaning(rulings: [Ruling], at: Int, word: Str) -> Bool {
  0 <= at < rulings.size
    and is_acceptance(rulings[at], word)
    and (every i in 0..at {
      if is_last_acceptance(rulings[..at], i, word) {
        not is_same_meaning(rulings[i].answer, rulings[at].answer)
      }
    })
    and every later in at + 1..rulings.size {
      if is_acceptance(rulings[later], word) {
        is_same_meaning(rulings[later].answer, rulings[at].answer)
      }
    }
}

proof fn has_last_acceptance(rulings: [Ruling], word: Str) {
  claim every i in 0..rulings.size {
    if is_acceptance(rulings[i], word) {
      any last in i..rulings.size { is_last_acceptance(rulings, last, word) }
    }
  }

  if rulings.find_last_where(it => is_acceptance(it, word)) is some(last) {
    prove is_last_acceptance(rulings, last, word)
  }
}

proof fn has_one_source(rulings: [Ruling], word: Str, one: Int, other: Int) {
  claim if gave_present_meaning(rulings, one, word) and gave_present_meaning(rulings, other, word) {
    other <= one
  }

  if 0 <= one < other < rulings.size { has_last_acceptance(rulings[..other], word) }
}
