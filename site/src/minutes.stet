// The rulings so far.
import ../../share/spelling { Listed }
import ../../src/chamber { Chamber, Ruling, Seat }
import ./unlisted_mark { UnlistedMark }
import ./wording { name_of, outcome }

pub view Minutes(room: Chamber) {
  live listed = room.terms.listed()

  if room.rulings.is_empty() { return }
  <section class="minutes card stack">
    <h2>"The minutes"</h2>
    <ol reversed>
      for ruling in room.rulings.reversed() key ruling.turn.number {
        <li><Minute ruling={ruling} seats={room.seats} listed={@listed}/></li>
      }
    </ol>
  </section>
}

// The next turn begins as soon as there's a ruling, so the latest one is also shown above it.
pub view LatestRuling(room: Chamber) {
  <div class="latest" role="status">
    if room.rulings.last() is some(ruling) {
      <div class="card">
        <Minute
          key={ruling.turn.number}
          ruling={ruling}
          seats={room.seats}
          listed={room.terms.listed()}
        />
      </div>
    }
  </div>
}

view Minute(ruling: Ruling, seats: List<Seat>, listed: Listed) {
  <div class="minute">
    <span class="stamp stamp-{ruling.verdict.name}">{ruling.verdict.name}</span>
    <div>
      <p>
        "{name_of(seats, ruling.turn.speaker_id)} said "
        <span class="word">{ruling.turn.word}</span>
        " means “{ruling.answer}”."
        <UnlistedMark listed={listed} answer={ruling.answer}/>
      </p>
      <small class="muted">{outcome(ruling, seats)}</small>
    </div>
  </div>
}
