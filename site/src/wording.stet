// Puts a summit's people and figures into words.
import ../../src/chamber { Seat }

pub fn name_of(seats: [Seat], id: Str) -> Text {
  seats.first_where(seat => seat.id == id)?.name
    else panic("every speaker and challenger has a seat")
}

pub fn and_list(names: [Text]) -> Text {
  last = names.last() else return ""
  if names.size == 1 { last } else { "{names[..names.size - 1].join(", ")} and {last}" }
}

expect and_list(["Ann"]) == "Ann"
expect and_list(["Ann", "Bo"]) == "Ann and Bo"
expect and_list(["Ann", "Bo", "Cy"]) == "Ann, Bo and Cy"
