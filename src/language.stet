// Makes up a language.
import ../share/terms { Meaning, Meanings, max_meanings }
import ./chance

pub data Entry { word: Text, meaning: Meaning }

// Each word gets a stem of its own, so that no two are easy to mix up.
const stems: List<Text> = [
  "blor", "brim", "chal", "crov", "dren", "dulm", "emb", "farn", "flum", "frab", "glim", "grom",
  "gulv", "hesp", "hob", "ilm", "jarn", "jub", "kesh", "klov", "kwil", "lorp", "lumb", "marz",
  "mog", "nurl", "obr", "olk", "pemb", "plim", "prov", "quaz", "rusk", "sharn", "skol", "snorv",
  "splen", "thrum", "tolk", "trin", "ulm", "vash", "vorp", "wemb", "wob", "yarl", "zub", "zwin",
]

const middles: List<Text> = ["", "", "al", "ar", "el", "ib", "om", "ush"]

const endings: List<Text> = [
  "a", "ak", "ash", "ee", "en", "esk", "ip", "isk", "o", "oo", "osh", "u", "um",
]

claim stems.size >= max_meanings

// A word is drawn without looking at its meaning, so its spelling gives nothing away.
pub fn invent(meanings: Meanings) -> List<Entry> {
  var dictionary = List<Entry>()
  for i, stem in chance.sample(stems, meanings.size) {
    word = stem + chance.pick(middles) + chance.pick(endings)
    dictionary.push(Entry { word, meaning: meanings[i] })
  }

  dictionary
}

test "no stem begins with another, so words with different stems are different" {
  for stem in stems { expect stems.count(other => other.starts_with(stem)) == 1 }
}
