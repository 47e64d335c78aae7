// The word that's on the floor, and whatever the user has to do about it.
import icons { Icon }
import tab
import ../../share/glossary { Glossary }
import ../../share/spelling { Listed, is_same_meaning }
import ../../src/chamber { Chamber, Turn }
import ../../src/floor
import ../../src/rulings { Response }
import ./deadline_view { Deadline }
import ./spoken_for { SpokenFor }
import ./unlisted_mark { UnlistedMark }
import ./wording { and_list, clue, name_of, phrasebook_meaning }

pub view Floor(room: Chamber, turn: Turn, answer: Text?) {
  live speaker = name_of(room.seats, turn.speaker_id)
  live is_speaker = room.seats.any(seat => seat.is_you and seat.id == turn.speaker_id)
  live is_your_move = room.seats.any(seat => seat.is_you and seat.is_awaited)
  live listed = room.terms.listed()

  <section class="floor baize" aria-label="The floor" tabindex="-1">
    <p class="eyebrow">
      if @is_speaker { "You've been handed" } else { "{@speaker} has been handed" }
    </p>
    <h2 class="slip">{turn.word}</h2>
    <p class="speech" role="status">
      if answer is some(meaning) {
        if @is_speaker { "You say it means " } else { "{@speaker} says it means " }
        <strong>"“{meaning}”"</strong>
        <UnlistedMark listed={@listed} answer={meaning}/>
      }
    </p>
    <p class="clue">
      <Icon name={icons.eye_off}/>
      <span>
        {clue(room, turn.word)}
        if phrasebook_meaning(room, turn.word) is some(meaning) {
          <UnlistedMark listed={@listed} answer={meaning}/>
        }
      </span>
    </p>
    if not @is_your_move {
      <Waiting room={room}/>
    } else if answer is none {
      <AnswerForm room={room} turn={turn} listed={@listed}/>
    } else {
      <ResponseButtons room={room} turn={turn}/>
    }
    if room.deadline is some(deadline) {
      <Deadline key={deadline} room={room} turn={turn} deadline={deadline}/>
    }
  </section>
}

view Waiting(room: Chamber) {
  live names = room.seats.filter(seat => seat.is_awaited).map(seat => seat.name)

  <p class="waiting">
    match room.your_response {
      some(:accept) => "You've accepted, in secret. "
      some(:challenge) => "You've challenged, in secret. "
      none => ""
    }
    "Waiting for {and_list(@names)}."
  </p>
}

// The host's list, and any invention that the phrasebook has made right for this word.
fn possible_meanings(room: Chamber, word: Str) -> List<Text> {
  listed = room.terms.meanings.map(meaning => Text(meaning))
  accepted = phrasebook_meaning(room, word) else return listed
  if room.terms.listed().has(accepted) { listed } else { listed + [accepted] }
}

view AnswerForm(room: Chamber, turn: Turn, listed: Listed) {
  var answer = ""
  live choices = possible_meanings(room, turn.word)

  // An older list may have two spellings of one meaning, so the exact one comes first.
  live chosen = @choices.first_where(choice => choice == @answer)
    else @choices.first_where(choice => is_same_meaning(choice, @answer))

  // An older ruling may have upheld the wrong flag, but only the phrasebook can give a word a
  // meaning that isn't listed.
  live glossary = Glossary(room.known_words.filter(it => {
    phrasebook_meaning(room, it.word) is not none or listed.has(it.meaning)
  }))

  // allow(unchecked-edit): its only field starts blank, and an answer replaces nothing.
  <form on.submit={await Server.floor.translate(room.code, turn.number, form)}>
    <div class="choices" role="group" aria-label="Meanings">
      for choice in @choices {
        <button
          type="button"
          class="plain"
          aria-pressed={@chosen == choice}
          on.click={@answer = choice}
        >
          <span>
            <span class="meaning">{choice}<UnlistedMark listed={listed} answer={choice}/></span>
            <SpokenFor glossary={@glossary} meaning={choice}/>
          </span>
        </button>
      }
    </div>
    <div class="answer">
      <div>
        <input
          name="answer"
          aria-label="Your translation"
          placeholder="Pick or invent one"
          value={edit @answer}
          autocomplete="off"
          required
        />
      </div>
      <button class="brass">"Declare it"</button>
    </div>
    if @chosen is none and not @answer.is_blank() {
      <p class="waiting">"That isn't on the list, so it will only stand if nobody challenges."</p>
    }
  </form>
}

// These appear unasked, where the user may be about to tap something else, so they ignore any
// press that begins in their first second.
view ResponseButtons(room: Chamber, turn: Turn) {
  var is_ready = false
  var was_pressed_early: Bool? = none
  live has_card = room.seats.any(seat => seat.is_you and seat.has_card)
  live may_challenge = @has_card or not room.terms.is_high_stakes

  task get_ready {
    run while tab.visible

    await sleep(1s)
    @is_ready = true
  }

  // A click comes as its press ends, which may be after the second. A finger that wasn't seen to
  // land was down before the buttons came. A key's click has no count, and can't have begun early.
  fn respond(response: Response, click: PointerEvent) {
    is_stray = click.click_count > 0 and (@was_pressed_early else click.touch)
    @was_pressed_early = none
    if not is_stray { await Server.floor.respond(room.code, turn.number, response) }
  }

  if not @may_challenge {
    <p class="no-card">
      "You've spent your challenge card, so you can only accept. "
      if has_turn_to_come(room, turn) {
        "You get it back when you're next handed a word."
      } else {
        "You have no turn left, so it won't come back."
      }
    </p>
  }
  <div class="responses" on.pointerdown={@was_pressed_early = not @is_ready}>
    <button
      class="plain accept"
      aria-label="Accept"
      disabled={not @is_ready}
      on.click={await respond(:accept, event)}
    >
      <strong><Icon name={icons.handshake}/>"Accept"</strong>
      <small>"If everyone does, it becomes true"</small>
    </button>
    <button
      class="plain challenge"
      aria-label="Challenge"
      disabled={not (@is_ready and @may_challenge)}
      on.click={await respond(:challenge, event)}
    >
      <strong><Icon name={icons.swords}/>"Challenge"</strong>
      <small>
        if @has_card {
          "Spend your card, and stake a point that it's wrong"
        } else {
          "Stake a point that it's wrong"
        }
      </small>
    </button>
  </div>
}

// Each delegate speaks once a round, in order of seating.
fn has_turn_to_come(room: Chamber, turn: Turn) -> Bool {
  seat = room.seats.find_where(it => it.is_you) else return false
  (room.terms.rounds - 1) * room.seats.size + seat > turn.number
}
