import ./helpers/samples { history }
import ./rulings { Verdict }

// The user was taught that "zub" means "tea", and that "hob" means "bed".
fn shown_after(turns: [(Str, Str, Verdict)]) -> List<Text> {
  vocabulary = [Entry { word: "zub", meaning: "tea" }, Entry { word: "hob", meaning: "bed" }]
  glosses(history(turns), vocabulary).map(it => Text("{it.word} {it.meaning}"))
}

test "before any ruling, the known words are those that were taught" {
  expect shown_after([]) == ["hob bed", "zub tea"]
  expect glosses([], []).is_empty()
}

test "the latest accepted answer overrules notes, upheld answers and earlier entries" {
  expect shown_after([
    ("zub", "map", :accepted), ("mog", "key", :upheld), ("mog", "hat", :accepted),
    ("mog", "hat", :upheld), ("mog", "wombat", :accepted), ("zub", "tea", :exposed),
  ]) == ["hob bed", "mog wombat", "zub map"]
}

test "an upheld answer makes a word known, once, and an exposed one doesn't" {
  expect shown_after([
    ("mog", "hat", :exposed), ("mog", "key", :upheld), ("mog", "KEY", :upheld),
    ("mog", "map", :exposed), ("plim", "hat", :exposed), ("zub", "hat", :exposed),
    ("hob", "bed", :upheld),
  ]) == ["hob bed", "mog key", "zub tea"]
}
