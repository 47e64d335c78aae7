// What a person types is saved, drawn and judged as the same thing, whatever is hidden in it.
import unicode
import server/scenarios
import ../share/terms { TypedTerms, meaning_key, tidy }
import ./account { joined, signed_in }
import ./lobby { room_of }
import ./main { play }
import ./people
import ./summits { sample_terms }

fn chars_with(property: Str) -> List<Char> {
  ranges = unicode.property_ranges(property) else panic("Unicode has that property")
  var chars = List<Char>()
  for range in ranges.chunks(2) {
    for code in range[0]..=range[1] { chars.push(Char(u32(code))) }
  }

  chars
}

pub const black_flag = "\u{1f3f4}"

// The invisible tags that spell this code, and the one that ends them.
pub fn tags(code: Str) -> Text {
  code.char_list().map(it => "{Char(0xe0000 + u32(it))}").join("") + "\u{e007f}"
}

test "no invisible character makes a meaning, or changes one" {
  for char in chars_with("Default_Ignorable_Code_Point") + chars_with("Control") {
    expect tidy("{char} {char}") == ""
    expect meaning_key("{char}wet {char} sock{char}") == meaning_key("wet sock")
    expect char.is_space() or meaning_key("so{char}up") == meaning_key("soup")
  }
}

test "no character that reorders its neighbors is kept" {
  for char in chars_with("Bidi_Control") { expect tidy("{char}so{char}up") == "soup" }
}

test "no letter's capital or small form is another meaning" {
  for char in chars_with("Cased") {
    for recased in [unicode.upper("{char}"), unicode.lower("{char}")] {
      expect meaning_key(recased) == meaning_key("{char}")
    }
  }
}

// The letters whose capitals are odd, and some marks that can be typed after them.
table Letter | small: Str | capital: Str | turkish_capital: Str {
  dotted_i   | "i"        | "I"          | "İ"
  dotless_i  | "ı"        | "I"          | "I"
  accented_i | "î"        | "Î"          | "İ\u{302}"
  sharp_s    | "ß"        | "SS"         | "ẞ"
  sigma      | "ς"        | "Σ"          | "Σ"
  ligature   | "ﬁ"        | "FI"         | "Fİ"
  dot_above  | "\u{307}"  | "\u{307}"    | "\u{307}"
  dot_below  | "\u{323}"  | "\u{323}"    | "\u{323}"
  acute      | "\u{301}"  | "\u{301}"    | "\u{301}"
}

test "a meaning is the same in capitals, by any keyboard's rules" (letters: List<Letter>) {
  small = letters.map(it => it.small).join("")
  for capitals in [letters.map(it => it.capital), letters.map(it => it.turkish_capital)] {
    expect meaning_key(capitals.join("")) == meaning_key(small)
    expect meaning_key(unicode.nfc(capitals.join(""))) == meaning_key(small)
  }
}

test "every accent counts, apart from the dot on an i" {
  for letter in "abcdefghijklmnopqrstuvwxyzıİ".chars {
    for accent in "\u{300}\u{301}\u{302}\u{307}\u{308}\u{323}\u{328}".chars {
      is_same = meaning_key("i{letter}{accent}") == meaning_key("i{letter}")
      expect is_same == (letter is 'i' | 'ı' | 'İ' and accent == '\u{307}')
    }
  }
}

test "quotation marks mean the same whether they're straight or curly" (one: Text, other: Text) {
  for code in 0x2018..=0x201f {
    (curly, straight) = (Char(u32(code)), if code <= 0x201b { "'" } else { "\"" })
    expect meaning_key("{one}{curly}{other}{curly}")
      == meaning_key("{one}{straight}{other}{straight}")
    expect meaning_key("{one}{curly}{other}") != meaning_key("{one}{other}")
  }
}

test "of all the quotation marks, just the curly ones count as a straight one" {
  marks = chars_with("Quotation_Mark")
  for alike in ["'‘’‚‛", "\"“”„\u{201f}", "«", "»", "‹", "›"] {
    key = meaning_key(alike.first_chars(1))
    expect marks.filter(it => meaning_key("{it}") == key) == alike.char_list()
  }
}

test "tidying never changes what's meant, and once is enough" (typed: Text) {
  expect meaning_key(tidy(typed)) == meaning_key(typed) and tidy(tidy(typed)) == tidy(typed)
}

test "emoji and other scripts keep the invisible characters that shape them" {
  cook = "\u{1f469}\u{200d}\u{1f373}"
  welsh_flag = "\u{1f3f4}\u{e0067}\u{e0062}\u{e0077}\u{e006c}\u{e0073}\u{e007f}"
  persian = "\u{645}\u{6cc}\u{200c}\u{631}\u{648}\u{645}"
  for typed in [cook, welsh_flag, persian, "\u{2764}\u{fe0f}"] { expect tidy(typed) == typed }
}

table Picture | typed: Str {
  word        | "soup"
  black       | black_flag
  england     | black_flag + tags("gbeng")
  scotland    | black_flag + tags("gbsct")
  wales       | black_flag + tags("gbwls")
}

table Padding | typed: Str {
  nothing     | ""
  no_width    | "\u{200b}"
  joiner      | "\u{200d}"
  selector    | "\u{fe0f}"
  flag_tags   | tags("gbsct")
  other_tags  | tags("zz")
}

fn spelled(pictures: [Picture]) -> Text { pictures.map(it => it.typed).join("") }

test "every flag in a meaning counts, and nothing that's hidden between them does" (
  parts: List<(Picture, Padding)>,
) {
  // Those tags after a plain black flag would make it Scotland's.
  padded = parts.filter(it => it != (:black, :flag_tags))
  pictures = padded.map(it => it.0)
  key = meaning_key(tags("gbwls") + padded.map(it => it.0.typed + it.1.typed).join(""))
  expect key == meaning_key(spelled(pictures))
  for i, picture in pictures {
    for other in Picture.all {
      changed = spelled(pictures[..i]) + other.typed + spelled(pictures[i + 1..])
      expect (meaning_key(changed) == key) == (other == picture)
    }
  }
}

// A browser draws a black flag for one that has a joiner or a selector among its tags.
test "a flag with something hidden in it is judged as the flag that's saved and drawn" {
  england = Picture.england.typed
  for char in chars_with("Default_Ignorable_Code_Point") {
    for count in 1..england.char_count() {
      head = england.first_chars(count)
      typed = "{head}{char}{england.trim_prefix(head)}"
      drawn = if tidy(typed).starts_with(england) { england } else { black_flag }
      expect meaning_key(typed) == meaning_key(drawn)
    }
  }
}

// A name comes before an answer in the minutes, so it could turn that around too.
test "titles, lists and names are tidied, and refused if there's nothing to see" with scenarios {
  play(() => {
    (ann, admin) = (joined("ann", typed_name: "\u{202e}Ann"), signed_in("admin"))
    typed = TypedTerms {
      title: "\u{202e}Talks",
      meanings: "\u{ad}\n\u{202e}" + sample_terms().meanings,
      rounds: 2,
    }

    room = room_of(ann, ann.send(Server.summits.convene(typed)))
    expect room.terms.as_typed() == sample_terms() and room.host == "Ann"
    admin.send(Server.people.invite("\u{202e}Bo", "bo@example.com", :member))
    expect admin.send(Server.people.list()).last()?.name == "Bo"

    expect ann.send(Server.summits.convene(sample_terms(title: "\u{ad}"))) fails e
      and e.message == "Enter a title."
    expect admin.send(Server.people.invite("\u{ad}", "cy@example.com", :member)) fails e
      and e.message == "Enter a name."
  })
}
