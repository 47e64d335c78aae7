// Proofs that the game's queries give no secret away. Each one runs a query as some user, swaps a
// secret for any other, and runs it again. The replies have to be the same. Nothing calls these.
import calls { CallError }
import error
import server/backend { User }
import server/private_rows { Private }
import ./chamber { Visit }
import ./deal { Script, Vocabulary }
import ./rulings { Response }
import ./state { State }
import ./summits { Listing }

// Add a case for each new query that reads a summit.
pub type Query = visit(code: Text) | mine

pub fn hides_what_others_were_taught(
  edit db: State,
  user: User,
  asked: Query,
  key: (Text, Text),
  other: Private<Vocabulary>,
) -> ProofOnly<Bool> fails nothing {
  claim result

  (_, delegate_id) = key
  if delegate_id == user.id { return proof_only(true) }
  before = reply_to(db, user, asked)
  db.vocabularies.put(key, other)
  after = reply_to(db, user, asked)
  proof_only(identical(before, after))
}

// A ruling names its challengers, but until there is one, only the response's own row has that.
pub fn hides_how_others_responded(
  edit db: State,
  user: User,
  asked: Query,
  key: (Text, Int, Text),
  other: Private<Response>,
) -> ProofOnly<Bool> fails nothing {
  claim result

  (_, _, delegate_id) = key
  if delegate_id == user.id or not db.responses.has(key) { return proof_only(true) }
  before = reply_to(db, user, asked)
  db.responses.put(key, other)
  after = reply_to(db, user, asked)
  proof_only(identical(before, after))
}

// The script has the original meanings, and the words that are still to come.
pub fn hides_the_script_until_the_end(
  edit db: State,
  user: User,
  asked: Query,
  key: Text,
  other: Private<Script>,
) -> ProofOnly<Bool> fails nothing {
  claim result

  if db.summits.get(key) is some(summit) and summit.stage is :over(_) { return proof_only(true) }
  before = reply_to(db, user, asked)
  db.scripts.put(key, other)
  after = reply_to(db, user, asked)
  proof_only(identical(before, after))
}

type Reply = shown(Visit) | listed(List<Listing>) | refused(CallError) | failed(error.Error)

fn reply_to(db: State, user: User, asked: Query) -> Reply {
  answer(db, user, asked) catch failure {
    match failure {
      CallError(refusal) => :refused(refusal)
      error.Error(fault) => :failed(fault)
    }
  }
}

fn answer(db: State, user: User, asked: Query) -> Reply {
  match asked {
    :visit(code) => :shown(chamber.visit(user, db, code))
    :mine => :listed(summits.mine(user, db))
  }
}
