// Has Ann translate "zub", which began by meaning soup.
fn judged(earlier: [Ruling], answer: Meaning, challenger_ids: List<Text>) -> Ruling {
  turn = Turn { number: earlier.size, speaker_id: "ann", word: "zub" }
  judge(earlier, Speech { turn, answer }, "soup", challenger_ids)
}

test "a word that isn't in the phrasebook is judged by its original meaning" {
  var about_another_word = judged([], "hat", [])
  about_another_word.turn.word = "plim"
  earlier = [about_another_word, judged([], "hat", ["bo"]), judged([], "soup", ["bo"])]
  expect phrasebook_entry(earlier, "zub") is none
  expect judged(earlier, " SOUP", ["bo"]).verdict is :upheld
  expect judged(earlier, "hat", ["bo"]).verdict is :exposed
}

test "an invention that goes unchallenged overrules the original meaning" {
  bluff = judged([], "hat", [])
  expect bluff.verdict is :accepted
  expect judged([bluff], "hat", ["bo"]).verdict is :upheld
  expect judged([bluff], "soup", ["bo"]).verdict is :exposed
}

test "a later accepted answer replaces an entry, and an exposed one doesn't" {
  first = judged([], "hat", [])
  expect phrasebook_entry([first, judged([first], "goat", [])], "zub")?.answer == "goat"
  expect phrasebook_entry([first, judged([first], "goat", ["bo"])], "zub")?.answer == "hat"
}

// A list that's pasted from a document can have these, and so can the answer of a sly delegate.
test "a space that's unusual or invisible doesn't make a right answer wrong" {
  space = each("\u{a0}", " \u{a0}", "\u{202f}", "\u{3000}", " \u{200b}", " \u{feff} ")
  lookalike = judged([], "wet{space}sock", [])
  expect judged([lookalike], "wet sock", ["bo"]).verdict is :upheld
}

test "spelling counts, including accents and where the words break" {
  answer = each("cafe au lait", "café aulait", "café au lai")
  expect judged([judged([], "café au lait", [])], answer, ["bo"]).verdict is :exposed
}

// Chromium draws these as nothing or as a space, though Unicode doesn't call them ignorable.
test "a blank that's hidden in a phrasebook entry doesn't make a right answer wrong" {
  trap = judged([], each("so\u{fffc}up", "so\u{fff9}up", "soup\u{2800}"), [])
  expect judged([trap], "soup", ["bo"]).verdict is :upheld
}

test "the curly apostrophe that a phone types doesn't make a right answer wrong" {
  entry = judged([], "the neighbor's cat", [])
  expect judged([entry], "the neighbor\u{2019}s cat", ["bo"]).verdict is :upheld
}
