// How typed text is tidied, and when two spellings are the same meaning.
import unicode

// ## Tidying

// Leaves only what can be seen, with one plain space between words. An invisible character could
// otherwise pass for an answer, or have one drawn backward.
pub fn tidy(text: Str) -> Text {
  shown = without(text, char => is_invisible(char) and not shapes_its_neighbors(char))
  unicode.words(shown.replace(braille_blank, " "))
    .filter(word => not without(word, is_invisible).is_empty())
    .join(" ")
}

pub fn filled_lines(text: Str) -> List<Text> {
  text.lines().map(line => tidy(line)).filter(line => not line.is_empty())
}

const braille_blank = "\u{2800}"

fn without(text: Str, is_dropped: fn(Char) -> Bool) -> Text {
  unicode.split_where(text, is_dropped).join("")
}

// The last four mark a document's annotations and pictures, and a browser draws nothing for them.
fn is_invisible(char: Char) -> Bool {
  unicode.is_default_ignorable(char)
    or (unicode.category(char) is :control and not char.is_space())
    or char is '\u{fff9}'..='\u{fffc}'
}

// These are the variation selectors, the joiners and a flag's tags, which emoji and some scripts
// need.
fn shapes_its_neighbors(invisible: Char) -> Bool {
  unicode.category(invisible) is :nonspacing_mark
    or invisible is '\u{200c}' | '\u{200d}' | '\u{e0020}'..='\u{e007f}'
}

// ## Comparing

// The judge, the marks, the prizes and the words beside the meanings all go by this.
pub fn is_same_meaning(one: Str, other: Str) -> Bool { meaning_key(one) == meaning_key(other) }

// Two meanings are the same if they have the same key. Accents count, and so does where the words
// break, but these don't:
// - Capitals. So "ß" is "ss", and the Turkish "İ" and "ı" are both "i".
// - The kind or number of spaces between words.
// - Whether a quotation mark is curly or straight.
// - Characters that nobody can see. The tags that make a black flag England's, Scotland's or
//   Wales's do count, but with any others it's the plain black flag.
pub fn meaning_key(meaning: Str) -> Text {
  folded = unicode.name_key(without_invisibles(tidy(meaning)))
  with_straight_quotes(with_plain_i(folded))
}

// A host's meanings, ready to check many answers against, since a key is slow to make.
pub type Listed { keys: List<Text> }

pub fn Listed.new(meanings: [Text]) -> Listed {
  Listed { keys: meanings.map(it => meaning_key(it)) }
}

// Whether the judge would take this answer for one of them.
pub fn Listed.has(self, answer: Str) -> Bool { @keys.has(meaning_key(answer)) }

const black_flag = "\u{1f3f4}"

// Straight after a black flag, these make it England's, Scotland's or Wales's.
const flag_tags: List<Text> = [
  "\u{e0067}\u{e0062}\u{e0065}\u{e006e}\u{e0067}\u{e007f}",
  "\u{e0067}\u{e0062}\u{e0073}\u{e0063}\u{e0074}\u{e007f}",
  "\u{e0067}\u{e0062}\u{e0077}\u{e006c}\u{e0073}\u{e007f}",
]

// This keeps those flags' tags, since they can be seen there.
fn without_invisibles(text: Str) -> Text {
  var visible = ""
  for i, part in text.split_text(black_flag) {
    if i > 0 {
      visible.add(black_flag)
      if flag_tags.first_where(it => part.starts_with(it)) is some(tags) { visible.add(tags) }
    }

    visible.add(without(part, is_invisible))
  }

  visible
}

// Turkish pairs "i" with "İ" and "ı" with "I", and a list's language isn't known, so all four are
// one letter. In a name key, "İ" is an "i" with a dot above, which may come after other accents.
fn with_plain_i(name_key: Str) -> Text {
  if not name_key.contains("ı") and not name_key.contains("\u{307}") { return name_key }

  var plain = "", is_on_i = false
  for char in unicode.nfd(name_key).replace("ı", "i").chars {
    if unicode.mark_category(char) is none { is_on_i = char == 'i' }
    if not (is_on_i and char == '\u{307}') { plain.push_char(char) }
  }

  unicode.nfc(plain)
}

fn with_straight_quotes(text: Str) -> Text {
  singles_done = unicode.split_where(text, char => char is '\u{2018}'..='\u{201b}').join("'")
  unicode.split_where(singles_done, char => char is '\u{201c}'..='\u{201f}').join("\"")
}

expect filled_lines(" a  hat \r\n\n \u{a0}\nsoup") == ["a hat", "soup"]
expect meaning_key(" Café  au LAIT") == meaning_key("café au lait")
expect meaning_key("a hat") != meaning_key("a cat")
