// Where a listener accepts or challenges the answer on the floor.
import icons { Icon }
import tab
import ../../src/chamber { Chamber, Turn }
import ../../src/floor
import ../../src/rulings { Response }
import ./press_guard { PressGuard }

pub view ResponsePanel(room: Chamber, turn: Turn) {
  live has_card = room.seats.any(seat => seat.is_you and seat.has_card)
  live may_challenge = @has_card or not room.terms.is_high_stakes

  if not @may_challenge { <NoCardNotice room={room} turn={turn}/> }
  <ResponseButtons
    has_card={@has_card}
    may_challenge={@may_challenge}
    on.respond={await Server.floor.respond(room.code, turn.number, value)}
  />
}

view NoCardNotice(room: Chamber, turn: Turn) {
  <p class="no-card">
    "You've spent your challenge card, so you can only accept. "
    if has_turn_to_come(room, turn) {
      "You get it back when you're next handed a word."
    } else {
      "You have no turn left, so it won't come back."
    }
  </p>
}

// Each delegate speaks once a round, in order of seating.
fn has_turn_to_come(room: Chamber, turn: Turn) -> Bool {
  seat = room.seats.find_where(it => it.is_you) else return false
  (room.terms.rounds - 1) * room.seats.size + seat > turn.number
}

view ResponseButtons(has_card: Bool, may_challenge: Bool, on.respond: Response) {
  var guard = PressGuard()

  task get_ready {
    run while tab.visible

    await sleep(1s)
    @guard.become_ready()
  }

  <div class="responses" on.pointerdown={@guard.begin_press()}>
    <button
      class="plain accept"
      aria-label="Accept"
      disabled={not @guard.is_ready}
      on.click={if @guard.end_press(event) { await on.respond(:accept) }}
    >
      <strong><Icon name={icons.handshake}/>"Accept"</strong>
      <small>"If everyone does, it becomes true"</small>
    </button>
    <button
      class="plain challenge"
      aria-label="Challenge"
      disabled={not (@guard.is_ready and may_challenge)}
      on.click={if @guard.end_press(event) { await on.respond(:challenge) }}
    >
      <strong><Icon name={icons.swords}/>"Challenge"</strong>
      <small>
        if has_card {
          "Spend your card, and stake a point that it's wrong"
        } else {
          "Stake a point that it's wrong"
        }
      </small>
    </button>
  </div>
}
