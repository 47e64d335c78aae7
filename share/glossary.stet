// Looks words up by their meaning.
import ./spelling { meaning_key }

// A word, and what it means now.
pub data Gloss { word: Text, meaning: Text }

// Some glosses, ready to look many meanings up in, since a key is slow to make.
pub type Glossary { entries: List<KeyedWord> }

data KeyedWord { word: Text, meaning_key: Text }

pub fn Glossary.new(glosses: [Gloss]) -> Glossary {
  Glossary {
    entries: glosses.map(it => KeyedWord { word: it.word, meaning_key: meaning_key(it.meaning) }),
  }
}

// The words for which the judge would take this meaning, in the order of their glosses.
pub fn Glossary.words_for(self, meaning: Str) -> List<Text> {
  wanted = meaning_key(meaning)
  @entries.filter(it => it.meaning_key == wanted).map(it => it.word)
}

pub proof fn finds_just_its_glosses(glosses: [Gloss], meaning: Str, word: Text) {
  claim Glossary(glosses).words_for(meaning).has(word) == (any it in glosses {
    it.word == word and meaning_key(it.meaning) == meaning_key(meaning)
  })
}

test "a meaning has the words that the judge would take it for, however they were spelled" {
  glossary = Glossary([
    Gloss { word: "hob", meaning: "THE  CAT\u{2019}S hat" },
    Gloss { word: "mog", meaning: "the cats hat" },
    Gloss { word: "plim", meaning: "s\u{43e}up" },  // Its second letter is Cyrillic.
    Gloss { word: "zub", meaning: "the cat's h\u{200d}at" },
  ])
  expect glossary.words_for("the cat's hat") == ["hob", "zub"]
  expect glossary.words_for("soup").is_empty()
}
