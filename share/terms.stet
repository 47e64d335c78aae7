// What a host decides about a summit, and the limits that both the page and the server go by.
import unicode

pub const min_delegates = 2
pub const max_delegates = 8
pub const min_meanings = 8
pub const max_meanings = 40
pub const max_rounds = 5

// A form shows the message that follows each `where`.
pub type Title = Text
  where not it.is_blank() and it.char_count() <= 60, "Enter a title of up to 60 characters."

pub type Meaning = Text
  where not it.is_blank() and it.char_count() <= 60, "Enter a meaning of up to 60 characters."

pub type Rounds = Int where 1 <= it <= max_rounds, "Choose from 1 to 5 rounds."
pub type Meanings = List<Meaning> where min_meanings <= it.size <= max_meanings

pub data Terms { title: Title, meanings: Meanings, rounds: Rounds }

// The terms as a host types them, with a meaning on each line.
pub data TypedTerms { title: Title, meanings: Text, rounds: Rounds = 3 }

pub fn Terms.as_typed(self) -> TypedTerms {
  TypedTerms { title: @title, meanings: @meanings.join("\n"), rounds: @rounds }
}

// Leaves one plain space between words, whichever kinds of space were there.
pub fn tidy(text: Str) -> Text { unicode.words(unicode.trim(text)).join(" ") }

// Two meanings are the same if they have the same key, so capitals and spacing don't count. Nor do
// characters that nobody can see, such as a zero-width space.
pub fn meaning_key(meaning: Str) -> Text {
  visible = unicode.split_where(meaning, unicode.is_default_ignorable).join("")
  unicode.name_key(tidy(visible))
}

pub fn filled_lines(text: Str) -> List<Text> {
  text.lines().map(line => tidy(line)).filter(line => not line.is_empty())
}

expect filled_lines(" a  hat \r\n\n \u{a0}\nsoup") == ["a hat", "soup"]
expect meaning_key(" Café  au LAIT") == meaning_key("café au lait")
expect meaning_key("a hat") != meaning_key("a cat")
