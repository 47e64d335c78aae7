// Lets a scene set a summit up and look at it, call by call. players.tests plays whole ones.
import calls { Seen }
import server/scenarios { TestClient }
import ../chamber { Chamber }
import ../lobby { Lineup }
import ../summits
import ./samples { sample_terms }

// Returns the code of a new summit.
pub fn convened(
  host: TestClient,
  title: Str = "Talks",
  rounds: Int = 2,
  is_high_stakes: Bool = false,
) -> Text {
  host.send(Server.summits.convene(sample_terms(title, rounds, is_high_stakes)))
}

pub const too_many_summits = "You've hosted 300 summits in a day. Try again tomorrow."

pub fn room_of(member: TestClient, code: Str) -> Chamber {
  :inside(room) = member.send(Server.chamber.visit(code)) else panic("they aren't a member")
  room
}

pub fn lineup_of(member: TestClient, code: Str) -> Seen<Lineup> {
  room = room_of(member, code)
  Seen.of(Lineup { terms: room.terms, delegate_ids: room.seats.map(seat => seat.id) })
}
