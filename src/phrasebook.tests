import ./rulings { Turn, Verdict }

fn history(turns: [(Str, Str, Verdict)]) -> List<Ruling> {
  List.filled_by(turns.size, number => {
    (word, answer, verdict) = turns[number]
    Ruling { turn: Turn { number, speaker_id: "ann", word }, answer, challenger_ids: [], verdict }
  })
}

test "the phrasebook has each accepted word once, with its latest meaning" {
  rulings = history([
    ("zub", "hat", :accepted), ("plim", "tea", :accepted), ("zub", "map", :accepted),
    ("mog", "bed", :upheld), ("plim", "key", :exposed),
  ])
  expect entries(rulings).map(it => Text("{it.turn.word} {it.answer}")) == ["zub map", "plim tea"]
}

test "a note is overruled only by an entry that disagrees with it" {
  rulings = history([("zub", "hat", :accepted), ("plim", "TEA", :accepted)])
  vocabulary = [
    Entry { word: "zub", meaning: "soup" },
    Entry { word: "plim", meaning: "tea" },
    Entry { word: "mog", meaning: "bed" },
  ]
  expect notes(rulings, vocabulary) == [
    Note { word: "mog", taught: "bed", overruled_by: none },
    Note { word: "plim", taught: "tea", overruled_by: none },
    Note { word: "zub", taught: "soup", overruled_by: "hat" },
  ]
}
