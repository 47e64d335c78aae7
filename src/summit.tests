// Summits for other tests to start from.
import ../share/terms { Meanings }

pub const sample_meanings: Meanings = ["soup", "hat", "rain", "goat", "key", "bed", "tea", "map"]

pub const first_turn = Turn { number: 0, speaker_id: "ann", word: "zub" }

// Ann is its host.
pub fn gathering(ids: [Str]) -> Summit {
  Summit {
    host_id: "ann",
    convened_at: Moment.epoch(),
    terms: Terms { title: "Talks", meanings: sample_meanings, rounds: 2 },
    delegates: List.filled_by(ids.size, i => Delegate { id: ids[i], nation: Nation.all[i] }),
  }
}
