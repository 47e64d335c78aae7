// Proofs that the game's mutations give no secret away. Each makes the same call in two worlds that
// look alike, however their scripts, vocabularies and responses differ. The replies or refusals
// have to be the same, and the worlds still have to look alike afterward. Nothing calls these.
import calls { Edit }
import server/backend { Tx, User }
import ../share/terms { Meaning, TypedTerms }
import ./floor
import ./lobby
import ./rematch
import ./rulings { Response }
import ./state { State }
import ./summits

pub type Worlds { one: State, other: State }

// They agree on all their public rows, and on who has responded.
spec fn Worlds.look_alike(self) -> Bool {
  (every key: Text {
    identical(@one.summits.row(key), @other.summits.row(key))
      and identical(@one.rematches.row(key), @other.rematches.row(key))
      and identical(@one.names.row(key), @other.names.row(key))
  })
    and every key: (Text, Int, Text) {
      (@one.responses.row(key) is none) == (@other.responses.row(key) is none)
    }
}

type Outcome<T, E> = replied(T) | refused(E)

fn outcome<T, E>(edit db: State, call: fn(edit State) -> T fails E) -> Outcome<T, E> {
  :replied(call(edit db) catch failure { return :refused(failure) })
}

fn Worlds.stay_alike<T, E>(edit self, call: fn(edit State) -> T fails E) -> ProofOnly<Bool> {
  spec were_alike = @look_alike()
  first = outcome(edit @one, call)
  second = outcome(edit @other, call)
  proof_only(if were_alike { identical(first, second) and @look_alike() })
}

// ## The mutations
// Add a function for each new one that reads a summit. Those that draw random numbers first don't
// see the data until they save, so their proofs start from whatever they've `drawn`.

pub fn convene(
  edit worlds: Worlds,
  edit tx: Tx,
  user: User,
  drawn: summits.Convening,
) -> ProofOnly<Bool> fails nothing {
  claim result

  worlds.stay_alike(db => drawn.save(user, edit db, edit tx))
}

pub fn take_seat(edit worlds: Worlds, edit tx: Tx, code: Text) -> ProofOnly<Bool> fails nothing {
  claim result

  worlds.stay_alike(db => lobby.take_seat(edit db, edit tx, code))
}

pub fn give_up_seat(edit worlds: Worlds, edit tx: Tx, code: Text) -> ProofOnly<Bool> fails nothing {
  claim result

  worlds.stay_alike(db => lobby.give_up_seat(edit db, edit tx, code))
}

pub fn unseat(edit worlds: Worlds, edit tx: Tx, code: Text, id: Text) -> ProofOnly<Bool>
    fails nothing {
  claim result

  worlds.stay_alike(db => lobby.unseat(edit db, edit tx, code, id))
}

pub fn change_terms(
  edit worlds: Worlds,
  edit tx: Tx,
  code: Text,
  change: Edit<TypedTerms>,
) -> ProofOnly<Bool> fails nothing {
  claim result

  worlds.stay_alike(db => lobby.change_terms(edit db, edit tx, code, change))
}

pub fn cancel(edit worlds: Worlds, edit tx: Tx, code: Text) -> ProofOnly<Bool> fails nothing {
  claim result

  worlds.stay_alike(db => lobby.cancel(edit db, edit tx, code))
}

// What's drawn here is itself secret, so each world has a deal of its own.
pub fn begin(
  edit worlds: Worlds,
  edit tx: Tx,
  user: User,
  drawn: lobby.Beginning,
  other_drawn: lobby.Beginning,
) -> ProofOnly<Bool> fails nothing {
  claim result

  spec were_alike = worlds.look_alike() and drawn.opens_like(other_drawn)
  first = outcome(edit worlds.one, db => drawn.save(user, edit db, edit tx))
  second = outcome(edit worlds.other, db => other_drawn.save(user, edit db, edit tx))
  proof_only(if were_alike { identical(first, second) and worlds.look_alike() })
}

pub fn translate(
  edit worlds: Worlds,
  edit tx: Tx,
  code: Text,
  number: Int,
  answer: Meaning,
) -> ProofOnly<Bool> fails nothing {
  claim result

  worlds.stay_alike(db => floor.translate(edit db, edit tx, code, number, answer))
}

pub fn adjourn(edit worlds: Worlds, edit tx: Tx, code: Text) -> ProofOnly<Bool> fails nothing {
  claim result

  worlds.stay_alike(db => floor.adjourn(edit db, edit tx, code))
}

pub fn call_rematch(
  edit worlds: Worlds,
  edit tx: Tx,
  user: User,
  drawn: rematch.Calling,
) -> ProofOnly<Bool> fails nothing {
  claim result

  worlds.stay_alike(db => drawn.save(user, edit db, edit tx))
}

// ## Calls that can end a turn
// A ruling and the next word come from the secrets, as they're meant to, and `State.rules` says
// just what they are. So the worlds may come apart if the stage changes, though the replies never
// do.

fn Worlds.stay_alike_within_turn<T, E>(
  edit self,
  code: Text,
  call: fn(edit State) -> T fails E,
) -> ProofOnly<Bool> {
  spec were_alike = @look_alike()
  spec stage = @one.summits.row(code)?.stage
  first = outcome(edit @one, call)
  second = outcome(edit @other, call)
  spec has_moved_on =
    @one.summits.row(code)?.stage != stage or @other.summits.row(code)?.stage != stage
  proof_only(if were_alike { identical(first, second) and (has_moved_on or @look_alike()) })
}

pub fn respond(
  edit worlds: Worlds,
  edit tx: Tx,
  code: Text,
  number: Int,
  response: Response,
) -> ProofOnly<Bool> fails nothing {
  claim result

  worlds.stay_alike_within_turn(code, db => floor.respond(edit db, edit tx, code, number, response))
}

pub fn walk_out(edit worlds: Worlds, edit tx: Tx, code: Text) -> ProofOnly<Bool> fails nothing {
  claim result

  worlds.stay_alike_within_turn(code, db => floor.walk_out(edit db, edit tx, code))
}

pub fn put_out(
  edit worlds: Worlds,
  edit tx: Tx,
  code: Text,
  number: Int,
  id: Text,
) -> ProofOnly<Bool> fails nothing {
  claim result

  prove if worlds.look_alike() and worlds.one.summits.row(code) is some(summit) {
    every member_id: Text {
      worlds.one.is_awaiting(code, summit, member_id)
        == worlds.other.is_awaiting(code, summit, member_id)
    }
  }

  worlds.stay_alike_within_turn(code, db => floor.put_out(edit db, edit tx, code, number, id))
}
