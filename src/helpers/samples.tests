// Plain values for tests to start from.
import ../../share/nations { Nation }
import ../../share/terms { Meanings, Terms, TypedTerms }
import ../rulings { Ruling, Turn, Verdict }
import ../summit { Delegate, Summit }

pub const sample_meanings: Meanings = ["soup", "hat", "rain", "goat", "key", "bed", "tea", "map"]

pub fn sample_terms(
  title: Str = "Talks",
  rounds: Int = 2,
  is_high_stakes: Bool = false,
) -> TypedTerms {
  TypedTerms { title, meanings: sample_meanings.join("\n"), rounds, is_high_stakes }
}

pub const first_turn = Turn { number: 0, speaker_id: "ann", word: "zub" }

// Ann is its host.
pub fn gathering(ids: [Str]) -> Summit {
  Summit {
    host_id: "ann",
    convened_at: Moment.epoch(),
    terms: Terms { title: "Talks", meanings: sample_meanings, rounds: 2 },
    delegates: List.filled_by(ids.size, i => Delegate { id: ids[i], nation: Nation.all[i] }),
  }
}

// A ruling with whatever verdict a test wants, since no judge is asked.
pub fn ruled(
  speaker_id: Str,
  verdict: Verdict,
  challenger_ids: List<Text> = [],
  answer: Str = "hat",
  word: Str = "zub",
  number: Size = 0,
) -> Ruling {
  Ruling { turn: Turn { number, speaker_id, word }, answer, challenger_ids, verdict }
}

// A ruling for each word, answer and verdict. They're by "speaker 0", "speaker 1" and so on.
pub fn history(turns: [(Str, Str, Verdict)]) -> List<Ruling> {
  List.filled_by(turns.size, number => {
    (word, answer, verdict) = turns[number]
    ruled("speaker {number}", verdict, answer: answer, word: word, number: number)
  })
}
