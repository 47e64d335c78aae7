// The delegates around the table, each with their reputation and what they're doing.
import icons { Icon }
import ../../src/chamber { Seat }
import ./flag { Flag }
import ./wording { departure }

pub view Placards(seats: List<Seat>, speaker_id: Str, is_answered: Bool, is_high_stakes: Bool) {
  <ol class="placards" aria-label="Delegates">
    for seat in seats {
      is_speaker = seat.id == speaker_id
      <li class.speaker={is_speaker} class.awaited={seat.is_awaited} class.gone={seat.has_left}>
        <p class="nation"><Flag nation={seat.nation}/>" {seat.nation.title}"</p>
        <p class="name">
          <strong>{seat.name}</strong>
          if seat.is_you { <small class="muted">"(you)"</small> }
        </p>
        <p class="doing">
          if seat.has_left {
            {departure(seat)}
          } else {
            {activity(is_speaker, is_answered, seat.is_awaited)}
          }
        </p>
        if seat.has_card {
          <p class="hand held"><Icon name={icons.swords}/>"Holds a card"</p>
        } else if is_high_stakes and not seat.has_left {
          <p class="hand">"No card"</p>
        }
        <p class="score"><b>"{seat.reputation}"</b><small>" reputation"</small></p>
      </li>
    }
  </ol>
}

table activity(is_speaker: Bool, is_answered: Bool, is_awaited: Bool) -> Str {
  true  | false | _     => "Translating…"
  true  | true  | _     => "Has spoken"
  false | false | _     => "Listening"
  false | true  | true  => "Deciding…"
  false | true  | false => "Has responded"
}
