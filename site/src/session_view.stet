// A summit that's under way.
import widgets/dialog
import ../../src/chamber { Chamber }
import ../../src/floor
import ./floor_view { Floor }
import ./how_to_play { HowToPlayButton }
import ./minutes { LatestRuling, Minutes }
import ./papers { MeaningList, Notes, Phrasebook }
import ./placards { Placards }
import ./stakes_badge { StakesBadge }

pub view Session(room: Chamber, turn: chamber.Turn, answer: Text?) {
  live you = room.seats.first_where(seat => seat.is_you)
  live round = turn.number / room.seats.size + 1

  <title>
    if @you?.is_awaited == true { "Your move · {room.terms.title}" } else { "{room.terms.title}" }
  </title>
  <header class="row">
    <hgroup>
      <h1>{room.terms.title}</h1>
      <p>"Round {@round} of {room.terms.rounds}"</p>
    </hgroup>
    <StakesBadge is_high_stakes={room.terms.is_high_stakes}/>
    <div class="row end">
      <HowToPlayButton/>
      if @you?.has_left == false { <WalkOutButton code={room.code}/> }
      if room.is_host {
        <AdjournButton code={room.code} is_high_stakes={room.terms.is_high_stakes}/>
      }
    </div>
  </header>
  <Placards
    seats={room.seats}
    speaker_id={turn.speaker_id}
    is_answered={answer is not none}
    is_high_stakes={room.terms.is_high_stakes}
  />
  <div class="desk" class.answered={answer is not none}>
    <div class="stack">
      <LatestRuling room={room}/>
      <Floor key={turn.number} room={room} turn={turn} answer={answer}/>
    </div>
    <aside class="stack">
      if not room.your_notes.is_empty() {
        <Notes notes={room.your_notes} listed={room.terms.listed()}/>
      }
      <Phrasebook room={room}/>
      <MeaningList room={room}/>
    </aside>
    <Minutes room={room}/>
  </div>
}

view WalkOutButton(code: Text) {
  <button
    class="ghost small"
    on.click={
      detail = "You can keep watching, but you can't come back or win."
      if await dialog.confirm("Walk out?", detail, accept: "Yes, walk out", is_destructive: true) {
        await Server.floor.walk_out(code)
      }
    }
  >
    "Walk out"
  </button>
}

view AdjournButton(code: Text, is_high_stakes: Bool) {
  <button
    class="ghost small"
    on.click={
      detail = if is_high_stakes {
        "This turn is dropped, inventions are paid, and the best total wins, unless it's yours."
      } else {
        "This turn is dropped, and the best reputation so far wins, unless it's yours."
      }

      if await dialog.confirm(
        "End the summit?",
        detail,
        accept: "End it now",
        is_destructive: true,
      ) {
        await Server.floor.adjourn(code)
      }
    }
  >
    "End early"
  </button>
}
