// src/spelling_in_play.tests has the scenes that show these rules on the page.
import ../src/helpers/flags { england, plain_flag, scotland, tags, wales }
import ../src/rulings { Speech, Turn, Verdict, judge }
import ./terms { Meaning }

fn chars_with(property: Str) -> List<Char> {
  ranges = unicode.property_ranges(property) else panic("Unicode has that property")
  var chars = List<Char>()
  for range in ranges.chunks(2) {
    for code in range[0]..=range[1] { chars.push(Char(u32(code))) }
  }

  chars
}

// The verdict on an answer that's challenged, once `entry` has been accepted for its word.
fn verdict_on(answer: Meaning, entry: Meaning) -> Verdict {
  turn = Turn { number: 0, speaker_id: "ann", word: "zub" }
  accepted = judge([], Speech { turn, answer: entry }, "soup", [])
  judge([accepted], Speech { turn: Turn { ..turn, number: 1 }, answer }, "soup", ["bo"]).verdict
}

// ## Tidying

test "no character that reorders its neighbors is kept" {
  for char in chars_with("Bidi_Control") { expect tidy("{char}so{char}up") == "soup" }
}

test "tidying never changes what's meant, and once is enough" (typed: Text) {
  expect meaning_key(tidy(typed)) == meaning_key(typed) and tidy(tidy(typed)) == tidy(typed)
}

test "emoji and other scripts keep the invisible characters that shape them" {
  cook = "\u{1f469}\u{200d}\u{1f373}"
  persian = "\u{645}\u{6cc}\u{200c}\u{631}\u{648}\u{645}"
  for typed in [cook, wales, persian, "\u{2764}\u{fe0f}"] { expect tidy(typed) == typed }
}

// ## Spaces and invisible characters

test "no invisible character makes a meaning, or changes one" {
  for char in chars_with("Default_Ignorable_Code_Point") + chars_with("Control") {
    expect tidy("{char} {char}") == ""
    expect meaning_key("{char}wet {char} sock{char}") == meaning_key("wet sock")
    expect char.is_space() or meaning_key("so{char}up") == meaning_key("soup")
  }
}

// A list that's pasted from a document can have these, and so can the answer of a sly delegate.
test "a space that's unusual or invisible doesn't make a right answer wrong" {
  space = each("\u{a0}", " \u{a0}", "\u{202f}", "\u{3000}", " \u{200b}", " \u{feff} ")
  expect verdict_on("wet sock", entry: "wet{space}sock") is :upheld
}

// Chromium draws these as nothing or as a space, though Unicode doesn't call them ignorable.
test "a blank that's hidden in a phrasebook entry doesn't make a right answer wrong" {
  trap = each("so\u{fffc}up", "so\u{fff9}up", "soup\u{2800}")
  expect verdict_on("soup", entry: trap) is :upheld
}

// ## Capitals and accents

test "no letter's capital or small form is another meaning" {
  for char in chars_with("Cased") {
    for recased in [unicode.upper("{char}"), unicode.lower("{char}")] {
      expect meaning_key(recased) == meaning_key("{char}")
    }
  }
}

// The letters whose capitals are odd, and some marks that can be typed after them.
table Letter | small: Str | capital: Str | turkish_capital: Str {
  dotted_i   | "i"        | "I"          | "İ"
  dotless_i  | "ı"        | "I"          | "I"
  accented_i | "î"        | "Î"          | "İ\u{302}"
  sharp_s    | "ß"        | "SS"         | "ẞ"
  sigma      | "ς"        | "Σ"          | "Σ"
  ligature   | "ﬁ"        | "FI"         | "Fİ"
  dot_above  | "\u{307}"  | "\u{307}"    | "\u{307}"
  dot_below  | "\u{323}"  | "\u{323}"    | "\u{323}"
  acute      | "\u{301}"  | "\u{301}"    | "\u{301}"
}

test "a meaning is the same in capitals, by any keyboard's rules" (letters: List<Letter>) {
  small = letters.map(it => it.small).join("")
  for capitals in [letters.map(it => it.capital), letters.map(it => it.turkish_capital)] {
    expect meaning_key(capitals.join("")) == meaning_key(small)
    expect meaning_key(unicode.nfc(capitals.join(""))) == meaning_key(small)
  }
}

test "every accent counts, apart from the dot on an i" {
  for letter in "abcdefghijklmnopqrstuvwxyzıİ".chars {
    for accent in "\u{300}\u{301}\u{302}\u{307}\u{308}\u{323}\u{328}".chars {
      is_same = meaning_key("i{letter}{accent}") == meaning_key("i{letter}")
      expect is_same == (letter is 'i' | 'ı' | 'İ' and accent == '\u{307}')
    }
  }
}

test "spelling counts, including accents and where the words break" {
  answer = each("cafe au lait", "café aulait", "café au lai")
  expect verdict_on(answer, entry: "café au lait") is :exposed
}

// ## Quotation marks

test "quotation marks mean the same whether they're straight or curly" (one: Text, other: Text) {
  for code in 0x2018..=0x201f {
    (curly, straight) = (Char(u32(code)), if code <= 0x201b { "'" } else { "\"" })
    expect meaning_key("{one}{curly}{other}{curly}")
      == meaning_key("{one}{straight}{other}{straight}")
    expect meaning_key("{one}{curly}{other}") != meaning_key("{one}{other}")
  }
}

test "of all the quotation marks, just the curly ones count as a straight one" {
  marks = chars_with("Quotation_Mark")
  for alike in ["'‘’‚‛", "\"“”„\u{201f}", "«", "»", "‹", "›"] {
    key = meaning_key(alike.first_chars(1))
    expect marks.filter(it => meaning_key("{it}") == key) == alike.char_list()
  }
}

test "the curly apostrophe that a phone types doesn't make a right answer wrong" {
  expect verdict_on("the neighbor\u{2019}s cat", entry: "the neighbor's cat") is :upheld
}

// ## Flags

table Picture | typed: Str {
  word        | "soup"
  black       | plain_flag
  england     | england
  scotland    | scotland
  wales       | wales
}

table Padding | typed: Str {
  nothing     | ""
  no_width    | "\u{200b}"
  joiner      | "\u{200d}"
  selector    | "\u{fe0f}"
  flag_tags   | tags("gbsct")
  other_tags  | tags("zz")
}

fn spelled(pictures: [Picture]) -> Text { pictures.map(it => it.typed).join("") }

test "every flag in a meaning counts, and nothing that's hidden between them does" (
  parts: List<(Picture, Padding)>,
) {
  // Those tags after a plain black flag would make it Scotland's.
  padded = parts.filter(it => it != (:black, :flag_tags))
  pictures = padded.map(it => it.0)
  key = meaning_key(tags("gbwls") + padded.map(it => it.0.typed + it.1.typed).join(""))
  expect key == meaning_key(spelled(pictures))
  for i, picture in pictures {
    for other in Picture.all {
      changed = spelled(pictures[..i]) + other.typed + spelled(pictures[i + 1..])
      expect (meaning_key(changed) == key) == (other == picture)
    }
  }
}

// A browser draws a black flag for one that has a joiner or a selector among its tags.
test "a flag with something hidden in it is judged as the flag that's saved and drawn" {
  for char in chars_with("Default_Ignorable_Code_Point") {
    for count in 1..england.char_count() {
      head = england.first_chars(count)
      typed = "{head}{char}{england.trim_prefix(head)}"
      drawn = if tidy(typed).starts_with(england) { england } else { plain_flag }
      expect meaning_key(typed) == meaning_key(drawn)
    }
  }
}
