// Has Ann translate "zub", which began by meaning soup.
fn judged(earlier: [Ruling], answer: Meaning, challenger_ids: List<Text>) -> Ruling {
  turn = Turn { number: earlier.size, speaker_id: "ann", word: "zub" }
  judge(earlier, Speech { turn, answer }, "soup", challenger_ids)
}

test "a word that isn't in the phrasebook is judged by its original meaning" {
  var about_another_word = judged([], "hat", [])
  about_another_word.turn.word = "plim"
  earlier = [about_another_word, judged([], "hat", ["bo"]), judged([], "soup", ["bo"])]
  expect phrasebook_entry(earlier, "zub") is none
  expect judged(earlier, " SOUP", ["bo"]).verdict is :upheld
  expect judged(earlier, "hat", ["bo"]).verdict is :exposed
}

test "an invention that goes unchallenged overrules the original meaning" {
  bluff = judged([], "hat", [])
  expect bluff.verdict is :accepted
  expect judged([bluff], "hat", ["bo"]).verdict is :upheld
  expect judged([bluff], "soup", ["bo"]).verdict is :exposed
}

test "a later accepted answer replaces an entry, and an exposed one doesn't" {
  first = judged([], "hat", [])
  expect phrasebook_entry([first, judged([first], "goat", [])], "zub")?.answer == "goat"
  expect phrasebook_entry([first, judged([first], "goat", ["bo"])], "zub")?.answer == "hat"
}
