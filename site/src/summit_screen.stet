// A summit has one address, which is also its invitation.
import icons { Icon }
import tab
import ../../src/chamber { Chamber, Invitation, Turn }
import ../../src/lobby
import ./layout { Shell }
import ./lobby_view { Lobby }
import ./results_view { Finale }
import ./session_view { Session }

view SummitScreen(code: Text) at "/summits/{code}" in Shell {
  live visit = await Server.chamber.visit(code)

  match @visit {
    :outside(invitation) => <InvitationCard code={code} invitation={invitation}/>
    :inside(room) => <Room room={room}/>
  }
}

// One Session is drawn for both halves of a turn, so that it doesn't start over between them.
view Room(room: Chamber) {
  // A hidden tab stops following changes, but its title should still say when it's the user's move.
  task watch_while_hidden {
    run while not tab.visible and room.stage is not :over(_)

    loop {
      await sleep(15s)
      Server.refresh()
    }
  }

  if on_the_floor(room) is some((turn, answer)) {
    <Session room={room} turn={turn} answer={answer}/>
  } else if room.results is some(results) {
    <Finale room={room} results={results}/>
  } else {
    <Lobby room={room}/>
  }
}

fn on_the_floor(room: Chamber) -> (Turn, Text?)? {
  match room.stage {
    :translating(turn) => (turn, none)
    :responding(speech) => (speech.turn, speech.answer)
    :gathering | :over(_) => none
  }
}

view InvitationCard(code: Text, invitation: Invitation) {
  <title>{invitation.title}</title>
  <div class="invitation card stack sheet">
    <Icon name={icons.mail_open}/>
    <p class="eyebrow">"{invitation.host} requests the honor of your presence at"</p>
    <h1>{invitation.title}</h1>
    if invitation.obstacle is some(obstacle) {
      <p>{obstacle}</p>
      <a href="/">"Go to your summits"</a>
    } else {
      <p>"We regret that the interpreter is ill. You do speak the language, don't you?"</p>
      <button class="primary" on.click={await Server.lobby.take_seat(code)}>"Take a seat"</button>
    }
  </div>
}
