import ./helpers/samples { history }

test "the phrasebook has each accepted word once, with its latest meaning" {
  rulings = history([
    ("zub", "hat", :accepted), ("plim", "tea", :accepted), ("zub", "map", :accepted),
    ("mog", "bed", :upheld), ("plim", "key", :exposed),
  ])
  expect entries(rulings).map(it => Text("{it.word} {it.meaning}")) == ["zub map", "plim tea"]
}

test "an entry's author changes only when a different meaning is accepted" {
  rulings = history([
    ("zub", "wombat", :accepted), ("plim", "emu", :accepted), ("zub", "WOMBAT", :accepted),
    ("zub", "emu", :exposed), ("zub", "wombat", :upheld), ("zub", "emu", :accepted),
    ("zub", "wombat", :accepted), ("zub", "wombat", :accepted),
  ])
  (turn_count, author) = each((1, 0), (3, 0), (5, 0), (6, 5), (7, 6), (8, 6))
  entry = entries(rulings[..turn_count]).first_where(it => it.word == "zub")
  expect entry?.author_id == Text("speaker {author}")
}

test "a note is overruled only by an entry that disagrees with it" {
  rulings = history([("zub", "hat", :accepted), ("plim", "TEA", :accepted)])
  vocabulary = [
    Entry { word: "zub", meaning: "soup" },
    Entry { word: "plim", meaning: "tea" },
    Entry { word: "mog", meaning: "bed" },
  ]
  expect notes(rulings, vocabulary) == [
    Note { word: "mog", taught: "bed", overruled_by: none },
    Note { word: "plim", taught: "tea", overruled_by: none },
    Note { word: "zub", taught: "soup", overruled_by: "hat" },
  ]
}
