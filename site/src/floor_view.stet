// The word that's on the floor, and whatever the user has to do about it.
import icons { Icon }
import ../../src/chamber { Chamber, Turn }
import ./answer_form { AnswerForm }
import ./deadline_view { Deadline }
import ./response_view { ResponsePanel }
import ./unlisted_mark { UnlistedMark }
import ./wording { and_list, clue, name_of, phrasebook_meaning }

pub view Floor(room: Chamber, turn: Turn, answer: Text?) {
  live speaker = name_of(room.seats, turn.speaker_id)
  live is_speaker = room.seats.any(seat => seat.is_you and seat.id == turn.speaker_id)
  live is_your_move = room.seats.any(seat => seat.is_you and seat.is_awaited)
  live listed = room.terms.listed()

  <section class="floor baize" aria-label="The floor" tabindex="-1">
    <p class="eyebrow">
      if @is_speaker { "You've been handed" } else { "{@speaker} has been handed" }
    </p>
    <h2 class="slip">{turn.word}</h2>
    <p class="speech" role="status">
      if answer is some(meaning) {
        if @is_speaker { "You say it means " } else { "{@speaker} says it means " }
        <strong>"“{meaning}”"</strong>
        <UnlistedMark listed={@listed} answer={meaning}/>
      }
    </p>
    <p class="clue">
      <Icon name={icons.eye_off}/>
      <span>
        {clue(room, turn.word)}
        if phrasebook_meaning(room, turn.word) is some(meaning) {
          <UnlistedMark listed={@listed} answer={meaning}/>
        }
      </span>
    </p>
    if not @is_your_move {
      <Waiting room={room}/>
    } else if answer is none {
      <AnswerForm room={room} turn={turn} listed={@listed}/>
    } else {
      <ResponsePanel room={room} turn={turn}/>
    }
    if room.deadline is some(deadline) {
      <Deadline key={deadline} room={room} turn={turn} deadline={deadline}/>
    }
  </section>
}

view Waiting(room: Chamber) {
  live names = room.seats.filter(seat => seat.is_awaited).map(seat => seat.name)

  <p class="waiting">
    match room.your_response {
      some(:accept) => "You've accepted, in secret. "
      some(:challenge) => "You've challenged, in secret. "
      none => ""
    }
    "Waiting for {and_list(@names)}."
  </p>
}
