// Makes up a language.
import ../share/terms { Meaning, Meanings, max_meanings }
import ./chance

pub data Entry { word: Text, meaning: Meaning }

// Each word gets a stem of its own, so that no two are easy to mix up.
const stems: List<Text> = [
  "blor", "brim", "chal", "crov", "dren", "dulm", "emb", "farn", "flum", "frab", "glim", "grom",
  "gulv", "hesp", "hob", "ilm", "jarn", "jub", "kesh", "klov", "kwil", "lorp", "lumb", "marz",
  "mog", "nurl", "obr", "olk", "pemb", "plim", "prov", "quaz", "rusk", "sharn", "skol", "snorv",
  "splen", "thrum", "tolk", "trin", "ulm", "vash", "vorp", "wemb", "wob", "yarl", "zub", "zwin",
]

const middles: List<Text> = ["", "", "al", "ar", "el", "ib", "om", "ush"]

const endings: List<Text> = [
  "a", "ak", "ash", "ee", "en", "esk", "ip", "isk", "o", "oo", "osh", "u", "um",
]

claim stems.size >= max_meanings

// No stem begins with another, so words with different stems are different.
const are_stems_apart: Bool = every i, stem in stems {
  every j, other in stems { i == j or not other.starts_with(stem) }
}

claim are_stems_apart

// A word is drawn without looking at its meaning, so its spelling gives nothing away.
pub fn invent(meanings: Meanings) -> List<Entry> {
  claim result.map(entry => entry.meaning) == meanings
  claim result.all_distinct(entry => entry.word)

  var dictionary = List<Entry>()
  drawn = chance.sample(stems, meanings.size)
  for i, stem in drawn {
    invariant dictionary.size == i and dictionary.all_distinct(entry => entry.word)
    invariant every k in 0..i { dictionary[k].word.starts_with(drawn[k]) }

    word = stem + chance.pick(middles) + chance.pick(endings)
    prove word.starts_with(stem)
    prove every k in 0..i { dictionary[k].word != word } by { has_one_stem(word, drawn[k], stem) }
    dictionary.push(Entry { word, meaning: meanings[i] })
  }

  dictionary
}

proof fn has_one_stem(word: Str, one: Text, other: Text) {
  require stems.has(one) and stems.has(other)
  claim if word.starts_with(one) and word.starts_with(other) { one == other }

  prove are_stems_apart
}
