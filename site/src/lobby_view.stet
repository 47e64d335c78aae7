// A summit before it begins: how to invite people, who has come, and the terms.
import browser { window }
import calls { Seen }
import icons { Icon }
import router
import widgets/dialog
import widgets/toasts
import ../../share/terms { max_delegates, min_delegates }
import ../../src/chamber { Chamber, Seat }
import ../../src/lobby
import ./flag { Flag }
import ./how_to_play { HowToPlay }
import ./terms_card { TermsCard }

pub view Lobby(room: Chamber) {
  var is_editing_terms = false

  <title>{room.terms.title}</title>
  <header class="row">
    <hgroup>
      <h1>{room.terms.title}</h1>
      <p>"Hosted by {room.host}. The delegates are arriving."</p>
    </hgroup>
    if room.is_host { <CancelButton code={room.code}/> }
  </header>
  <Invite code={room.code}/>
  <div class="halves">
    <Arrivals room={room} is_editing_terms={@is_editing_terms}/>
    <TermsCard room={room} is_editing={edit @is_editing_terms}/>
  </div>
  <HowToPlay/>
}

view CancelButton(code: Text) {
  <button
    class="ghost end"
    on.click={
      if await dialog.confirm(
        "Cancel this summit?",
        accept: "Cancel it",
        decline: "Keep it",
        is_destructive: true,
      ) {
        await Server.lobby.cancel(code)
        router.push("/")
      }
    }
  >
    "Cancel summit"
  </button>
}

view Invite(code: Text) {
  <section class="invite baize row">
    <div>
      <p class="eyebrow">"Invite your friends with this code"</p>
      <p class="code">"{code[..4]} {code[4..]}"</p>
    </div>
    <button
      class="end"
      on.click={
        if await Clipboard.write("{window.origin}/summits/{code}") {
          toasts.show("The link has been copied.", kind: :success)
        } else {
          toasts.show("It couldn't be copied. Send this page's address instead.", kind: :warning)
        }
      }
    >
      <Icon name={icons.link}/>
      "Copy the link"
    </button>
  </section>
}

view Arrivals(room: Chamber, is_editing_terms: Bool) {
  <section class="card stack">
    <h2>"Delegates " <small class="muted">"{room.seats.size} of {max_delegates} seats"</small></h2>
    <ol class="list arrivals" tabindex="-1">
      for seat in room.seats {
        <li>
          <Flag nation={seat.nation}/>
          <div><strong>{seat.name}</strong><small>{seat.nation.title}</small></div>
          if seat.is_you {
            <button class="ghost small" on.click={await Server.lobby.give_up_seat(room.code)}>
              if room.is_host { "Just watch" } else { "Give up my seat" }
            </button>
          } else if room.is_host {
            <RemoveButton code={room.code} seat={seat}/>
          }
        </li>
      }
    </ol>
    if not room.seats.any(seat => seat.is_you) {
      <button on.click={await Server.lobby.take_seat(room.code)}>"Take a seat"</button>
    }
    if room.is_host {
      <BeginButton room={room} is_editing_terms={is_editing_terms}/>
    } else {
      <p class="muted">"{room.host} will begin when everyone is here."</p>
    }
  </section>
}

view RemoveButton(code: Text, seat: Seat) {
  <button
    class="ghost small"
    aria-label="Remove {seat.name}"
    on.click={
      detail = "They won't be able to take a seat in this summit again."
      if await dialog.confirm(
        "Remove {seat.name}?",
        detail,
        accept: "Yes, remove them",
        is_destructive: true,
      ) {
        await Server.lobby.unseat(code, seat.id)
      }
    }
  >
    "Remove"
  </button>
}

view BeginButton(room: Chamber, is_editing_terms: Bool) {
  live lineup = lobby.Lineup { terms: room.terms, delegate_ids: room.seats.map(seat => seat.id) }
  live are_too_few = room.seats.size < min_delegates

  <button
    class="primary"
    disabled={@are_too_few or is_editing_terms}
    on.click={
      // allow(unchecked-edit): delegates are meant to keep arriving as the host watches.
      await Server.lobby.begin(room.code, Seen.of(@lineup))
    }
  >
    "Begin the summit"
  </button>
  if @are_too_few {
    <small class="muted">"It takes two delegates, and is best with three to six."</small>
  } else if is_editing_terms {
    <small class="muted">"Save or cancel your changes to the agenda first."</small>
  }
}
