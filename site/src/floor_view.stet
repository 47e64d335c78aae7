// The word that's on the floor, and whatever the user has to do about it.
import icons { Icon }
import ../../share/glossary { Glossary }
import ../../share/spelling { Listed, is_same_meaning }
import ../../src/chamber { Chamber, Turn }
import ../../src/floor
import ./deadline_view { Deadline }
import ./response_view { ResponsePanel }
import ./spoken_for { SpokenFor }
import ./unlisted_mark { UnlistedMark }
import ./wording { and_list, clue, name_of, phrasebook_meaning }

pub view Floor(room: Chamber, turn: Turn, answer: Text?) {
  live speaker = name_of(room.seats, turn.speaker_id)
  live is_speaker = room.seats.any(seat => seat.is_you and seat.id == turn.speaker_id)
  live is_your_move = room.seats.any(seat => seat.is_you and seat.is_awaited)
  live listed = room.terms.listed()

  <section class="floor baize" aria-label="The floor" tabindex="-1">
    <p class="eyebrow">
      if @is_speaker { "You've been handed" } else { "{@speaker} has been handed" }
    </p>
    <h2 class="slip">{turn.word}</h2>
    <p class="speech" role="status">
      if answer is some(meaning) {
        if @is_speaker { "You say it means " } else { "{@speaker} says it means " }
        <strong>"“{meaning}”"</strong>
        <UnlistedMark listed={@listed} answer={meaning}/>
      }
    </p>
    <p class="clue">
      <Icon name={icons.eye_off}/>
      <span>
        {clue(room, turn.word)}
        if phrasebook_meaning(room, turn.word) is some(meaning) {
          <UnlistedMark listed={@listed} answer={meaning}/>
        }
      </span>
    </p>
    if not @is_your_move {
      <Waiting room={room}/>
    } else if answer is none {
      <AnswerForm room={room} turn={turn} listed={@listed}/>
    } else {
      <ResponsePanel room={room} turn={turn}/>
    }
    if room.deadline is some(deadline) {
      <Deadline key={deadline} room={room} turn={turn} deadline={deadline}/>
    }
  </section>
}

view Waiting(room: Chamber) {
  live names = room.seats.filter(seat => seat.is_awaited).map(seat => seat.name)

  <p class="waiting">
    match room.your_response {
      some(:accept) => "You've accepted, in secret. "
      some(:challenge) => "You've challenged, in secret. "
      none => ""
    }
    "Waiting for {and_list(@names)}."
  </p>
}

// The host's list, and any invention that the phrasebook has made right for this word.
fn possible_meanings(room: Chamber, word: Str) -> List<Text> {
  listed = room.terms.meanings.map(meaning => Text(meaning))
  accepted = phrasebook_meaning(room, word) else return listed
  if room.terms.listed().has(accepted) { listed } else { listed + [accepted] }
}

view AnswerForm(room: Chamber, turn: Turn, listed: Listed) {
  var answer = ""
  live choices = possible_meanings(room, turn.word)

  // An older list may have two spellings of one meaning, so the exact one comes first.
  live chosen = @choices.first_where(choice => choice == @answer)
    else @choices.first_where(choice => is_same_meaning(choice, @answer))

  // An older ruling may have upheld the wrong flag, but only the phrasebook can give a word a
  // meaning that isn't listed.
  live glossary = Glossary(room.known_words.filter(it => {
    phrasebook_meaning(room, it.word) is not none or listed.has(it.meaning)
  }))

  // allow(unchecked-edit): its only field starts blank, and an answer replaces nothing.
  <form on.submit={await Server.floor.translate(room.code, turn.number, form)}>
    <div class="choices" role="group" aria-label="Meanings">
      for choice in @choices {
        <button
          type="button"
          class="plain"
          aria-pressed={@chosen == choice}
          on.click={@answer = choice}
        >
          <span>
            <span class="meaning">{choice}<UnlistedMark listed={listed} answer={choice}/></span>
            <SpokenFor glossary={@glossary} meaning={choice}/>
          </span>
        </button>
      }
    </div>
    <div class="answer">
      <div>
        <input
          name="answer"
          aria-label="Your translation"
          placeholder="Pick or invent one"
          value={edit @answer}
          autocomplete="off"
          required
        />
      </div>
      <button class="brass">"Declare it"</button>
    </div>
    if @chosen is none and not @answer.is_blank() {
      <p class="waiting">"That isn't on the list, so it will only stand if nobody challenges."</p>
    }
  </form>
}
