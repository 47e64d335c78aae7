// What a host decides about a summit, and the limits that both the page and the server go by.
import ./spelling { Listed }

pub const min_delegates = 2
pub const max_delegates = 8
pub const min_meanings = 8
pub const max_meanings = 40
pub const max_rounds = 5

// A form shows the message that follows each `where`.
pub type Title = Text
  where not it.is_blank() and it.char_count() <= 60, "Enter a title of up to 60 characters."

pub type Meaning = Text
  where not it.is_blank() and it.char_count() <= 60, "Enter a meaning of up to 60 characters."

pub type Rounds = Int where 1 <= it <= max_rounds, "Choose from 1 to 5 rounds."
pub type Meanings = List<Meaning> where min_meanings <= it.size <= max_meanings

pub data Terms { title: Title, meanings: Meanings, rounds: Rounds, is_high_stakes: Bool = false }

// The terms as a host types them, with a meaning on each line.
pub data TypedTerms {
  title: Title,
  meanings: Text,
  rounds: Rounds = 3,
  is_high_stakes: Bool = false,
}

pub fn Terms.as_typed(self) -> TypedTerms {
  TypedTerms {
    title: @title,
    meanings: @meanings.join("\n"),
    rounds: @rounds,
    is_high_stakes: @is_high_stakes,
  }
}

pub fn Terms.listed(self) -> Listed { Listed(@meanings) }
