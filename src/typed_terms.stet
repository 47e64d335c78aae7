// Reads the terms that a host has typed, and says what's wrong with them.
import calls
import ../share/spelling { filled_lines, meaning_key, tidy }
import ../share/terms { Meaning, Meanings, Terms, Title, TypedTerms, max_meanings, min_meanings }

pub fn parse(typed: TypedTerms) -> Terms {
  title = Title.of(tidy(typed.title)) else fail calls.invalid("Enter a title.", field: "title")
  Terms {
    title,
    meanings: parse_meanings(typed.meanings),
    rounds: typed.rounds,
    is_high_stakes: typed.is_high_stakes,
  }
}

fn parse_meanings(text: Str) -> Meanings {
  var meanings = List<Meaning>(), keys = Set<Text>()
  for line in filled_lines(text) {
    meaning = Meaning.of(line)
      else fail refusal("“{line.first_bytes(20)}…” is too long. Keep each to 60 characters.")
    if not keys.add(meaning_key(meaning)) { fail refusal("“{meaning}” is on the list twice.") }
    meanings.push(meaning)
  }

  count = meanings.size
  Meanings.of(meanings) else fail refusal(
    "List {min_meanings} to {max_meanings} meanings, one to a line. You have {count}."
  )
}

fn refusal(message: Str) -> calls.CallError { calls.invalid(message, field: "meanings") }
