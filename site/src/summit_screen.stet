// A summit has one address, which is also its invitation.
import icons { Icon }
import ../../src/chamber { Invitation }
import ../../src/lobby
import ./layout { Shell }
import ./lobby_view { Lobby }
import ./session_view { Session }

view SummitScreen(code: Text) at "/summits/{code}" in Shell {
  live visit = await Server.chamber.visit(code)

  match @visit {
    :outside(invitation) => <InvitationCard code={code} invitation={invitation}/>
    :inside(room) => match room.stage {
      :gathering => <Lobby room={room}/>
      :translating(turn) => <Session room={room} turn={turn}/>
      :responding(speech) => <Session room={room} turn={speech.turn} answer={speech.answer}/>
      :over(_) => <h1>"{room.terms.title} is over"</h1>
    }
  }
}

view InvitationCard(code: Text, invitation: Invitation) {
  <title>{invitation.title}</title>
  <div class="invitation card stack sheet">
    <Icon name={icons.mail_open}/>
    <p class="eyebrow">"{invitation.host} requests the honor of your presence at"</p>
    <h1>{invitation.title}</h1>
    if invitation.obstacle is some(obstacle) {
      <p>{obstacle}</p>
      <a href="/">"Go to your summits"</a>
    } else {
      <p>"We regret that the interpreter is ill. You do speak the language, don't you?"</p>
      <button class="primary" on.click={await Server.lobby.take_seat(code)}>"Take a seat"</button>
    }
  </div>
}
