// Puts a summit's people and figures into words.
import ../../src/chamber { Chamber, Ruling, Seat }

pub fn seat_of(seats: [Seat], id: Str) -> Seat {
  seats.first_where(seat => seat.id == id) else panic("seats are fixed once a summit begins")
}

pub fn name_of(seats: [Seat], id: Str) -> Text { seat_of(seats, id).name }

pub fn and_list(names: [Text]) -> Text {
  last = names.last() else return ""
  if names.size == 1 { last } else { "{names[..names.size - 1].join(", ")} and {last}" }
}

expect and_list(["Ann"]) == "Ann"
expect and_list(["Ann", "Bo"]) == "Ann and Bo"
expect and_list(["Ann", "Bo", "Cy"]) == "Ann, Bo and Cy"

// For a delegate who has left.
pub fn departure(seat: Seat) -> Text {
  if seat.was_put_out { "Put out" } else { "Walked out" }
}

pub fn outcome(ruling: Ruling, seats: [Seat]) -> Text {
  speaker = name_of(seats, ruling.turn.speaker_id)
  challengers = and_list(ruling.challenger_ids.map(id => name_of(seats, id)))
  stake = if ruling.challenger_ids.size == 1 { "a point" } else { "a point each" }
  match ruling.verdict {
    :accepted => "Nobody challenged, so it went into the phrasebook."
    :upheld => "That was right. {speaker} won {stake} from {challengers}."
    :exposed => "That was wrong. {challengers} won {stake} from {speaker}."
  }
}

pub fn phrasebook_meaning(room: Chamber, word: Str) -> Text? {
  room.phrasebook.first_where(entry => entry.word == word)?.meaning
}

// What the user has to go on for a word.
pub fn clue(room: Chamber, word: Str) -> Text {
  note = room.your_notes.first_where(it => it.word == word)
  if note?.overruled_by is some(meaning) {
    return "The phrasebook says “{meaning}”, which overrules your notes."
  }

  if phrasebook_meaning(room, word) is some(meaning) { return "The phrasebook says “{meaning}”." }
  if note?.taught is some(meaning) { return "Your notes say “{meaning}”." }
  if room.rulings.any(ruling => ruling.turn.word == word) {
    return "You weren't taught this word, but it's in the minutes."
  }

  "You weren't taught this word."
}
