import ../share/terms { Meaning, Meanings, Rounds }

fn terms_with(meaning_count: Size, rounds: Rounds) -> Terms {
  things = List.filled_by(meaning_count, i => Meaning.of("thing {i}") else panic("it's short"))
  Terms { title: "Talks", meanings: Meanings.of(things) else panic("too few or too many"), rounds }
}

test "a deal of any size has a word for each meaning, and a turn a round for each delegate" {
  terms = terms_with(each(8, 9, 40), each(1, 5))
  ids = List.filled_by(each(2, 3, 8), i => Text("delegate {i}"))
  Deal { script, vocabularies } = Deal(terms, ids)
  expect script.dictionary.map(it => it.meaning) == terms.meanings
  expect Set.of(script.dictionary.map(it => it.word)).size == terms.meanings.size

  expect vocabularies.keys() == ids
  for _, vocabulary in vocabularies {
    expect Set.of(vocabulary.entries).size == 4
    expect vocabulary.entries.all(entry => script.dictionary.has(entry))
  }

  expect script.turns.size == ids.size * terms.rounds
  for i, turn in script.turns {
    expect turn.number == i and turn.speaker_id == ids[i % ids.size]
    expect script.original_meaning(turn.word) is not none
  }
}

test "a speaker knows about half of their first words, and about a fifth of later ones come back" {
  var known = 0, repeated = 0
  for _ in 0..500 {
    Deal { script, vocabularies } = Deal(terms_with(16, 2), ["ann", "bo"])
    words = script.turns.map(turn => turn.word)
    expect words[0] != words[1]
    if vocabularies.values()[0].entries.any(entry => entry.word == words[0]) { known += 1 }
    if words[..2].has(words[2]) { repeated += 1 }
  }

  // Each range is five standard deviations to either side.
  expect 194 <= known <= 306 and 55 <= repeated <= 145
}

// The proofs of secrecy would still hold of a deal that anyone could work out.
test "a word's spelling doesn't tell its meaning, and one vocabulary doesn't tell another" {
  var in_order = 0, stems = Set<Text>(), taught_to = Map<(Bool, Bool), Int>()
  at = each(0, 6)
  for _ in 0..500 {
    Deal { script, vocabularies } = Deal(terms_with(8, 1), ["ann", "bo"])
    entry = script.dictionary[at]
    if entry.word < script.dictionary[at + 1].word { in_order += 1 }
    stems.add(entry.word.first_bytes(3))
    knows = vocabularies.values().map(it => it.entries.has(entry))
    taught_to.get_or_insert((knows[0], knows[1]), 0) += 1
  }

  // Each range is five standard deviations to either side. There are 48 stems.
  expect 194 <= in_order <= 306 and stems.size >= 45
  expect taught_to.size == 4 and taught_to.all((_, count) => 76 <= count <= 174)
}
