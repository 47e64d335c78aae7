// What a host decides about a summit, and the limits that both the page and the server go by.
import unicode

pub const min_delegates = 2
pub const max_delegates = 8
pub const min_meanings = 8
pub const max_meanings = 40
pub const max_rounds = 5

// A form shows the message that follows each `where`.
pub type Title = Text
  where not it.is_blank() and it.char_count() <= 60, "Enter a title of up to 60 characters."

pub type Meaning = Text
  where not it.is_blank() and it.char_count() <= 60, "Enter a meaning of up to 60 characters."

pub type Rounds = Int where 1 <= it <= max_rounds, "Choose from 1 to 5 rounds."
pub type Meanings = List<Meaning> where min_meanings <= it.size <= max_meanings

pub data Terms { title: Title, meanings: Meanings, rounds: Rounds, is_high_stakes: Bool = false }

// The terms as a host types them, with a meaning on each line.
pub data TypedTerms {
  title: Title,
  meanings: Text,
  rounds: Rounds = 3,
  is_high_stakes: Bool = false,
}

pub fn Terms.as_typed(self) -> TypedTerms {
  TypedTerms {
    title: @title,
    meanings: @meanings.join("\n"),
    rounds: @rounds,
    is_high_stakes: @is_high_stakes,
  }
}

// Leaves only what can be seen, with one plain space between words. An invisible character could
// otherwise pass for an answer, or have one drawn backward.
pub fn tidy(text: Str) -> Text {
  shown = without(text, char => is_invisible(char) and not shapes_its_neighbors(char))
  unicode.words(shown.replace(braille_blank, " "))
    .filter(word => not without(word, is_invisible).is_empty())
    .join(" ")
}

// Two meanings are the same if they have the same key, so capitals and spacing don't count. Nor do
// characters that nobody can see, or whether a phone has curled the quotation marks.
pub fn meaning_key(meaning: Str) -> Text {
  folded = unicode.name_key(without_invisibles(tidy(meaning)))
  with_straight_quotes(with_plain_i(folded))
}

// The listed meanings, ready to check many answers against, since a key is slow to make.
pub type Listed { keys: List<Text> }

pub fn Terms.listed(self) -> Listed { Listed { keys: @meanings.map(it => meaning_key(it)) } }

// Whether the judge would take this answer for one of them.
pub fn Listed.has(self, answer: Str) -> Bool { @keys.has(meaning_key(answer)) }

const braille_blank = "\u{2800}"

const black_flag = "\u{1f3f4}"

// Straight after a black flag, these make it England's, Scotland's or Wales's.
const flag_tags: List<Text> = [
  "\u{e0067}\u{e0062}\u{e0065}\u{e006e}\u{e0067}\u{e007f}",
  "\u{e0067}\u{e0062}\u{e0073}\u{e0063}\u{e0074}\u{e007f}",
  "\u{e0067}\u{e0062}\u{e0077}\u{e006c}\u{e0073}\u{e007f}",
]

// This keeps those flags' tags, since they can be seen there.
fn without_invisibles(text: Str) -> Text {
  var visible = ""
  for i, part in text.split_text(black_flag) {
    if i > 0 {
      visible.add(black_flag)
      if flag_tags.first_where(it => part.starts_with(it)) is some(tags) { visible.add(tags) }
    }

    visible.add(without(part, is_invisible))
  }

  visible
}

// Turkish pairs "i" with "İ" and "ı" with "I", and a list's language isn't known, so all four are
// one letter. In a name key, "İ" is an "i" with a dot above, which may come after other accents.
fn with_plain_i(name_key: Str) -> Text {
  if not name_key.contains("ı") and not name_key.contains("\u{307}") { return name_key }

  var plain = "", is_on_i = false
  for char in unicode.nfd(name_key).replace("ı", "i").chars {
    if unicode.mark_category(char) is none { is_on_i = char == 'i' }
    if not (is_on_i and char == '\u{307}') { plain.push_char(char) }
  }

  unicode.nfc(plain)
}

fn with_straight_quotes(text: Str) -> Text {
  singles_done = unicode.split_where(text, char => char is '\u{2018}'..='\u{201b}').join("'")
  unicode.split_where(singles_done, char => char is '\u{201c}'..='\u{201f}').join("\"")
}

fn without(text: Str, is_dropped: fn(Char) -> Bool) -> Text {
  unicode.split_where(text, is_dropped).join("")
}

// The last four mark a document's annotations and pictures, and a browser draws nothing for them.
fn is_invisible(char: Char) -> Bool {
  unicode.is_default_ignorable(char)
    or (unicode.category(char) is :control and not char.is_space())
    or char is '\u{fff9}'..='\u{fffc}'
}

// These are the variation selectors, the joiners and a flag's tags, which emoji and some scripts
// need.
fn shapes_its_neighbors(invisible: Char) -> Bool {
  unicode.category(invisible) is :nonspacing_mark
    or invisible is '\u{200c}' | '\u{200d}' | '\u{e0020}'..='\u{e007f}'
}

pub fn filled_lines(text: Str) -> List<Text> {
  text.lines().map(line => tidy(line)).filter(line => not line.is_empty())
}

expect filled_lines(" a  hat \r\n\n \u{a0}\nsoup") == ["a hat", "soup"]
expect meaning_key(" Café  au LAIT") == meaning_key("café au lait")
expect meaning_key("a hat") != meaning_key("a cat")
