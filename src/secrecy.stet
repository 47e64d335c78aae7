// Proofs that a summit's screen gives no secret away. Each one opens a summit as some user, swaps a
// secret for any other, and opens it again. The replies have to be the same. Nothing calls these.
import calls { CallError }
import error
import server/backend { User }
import server/private_rows { Private }
import ./chamber { Visit }
import ./deal { Script, Vocabulary }
import ./rulings { Response }
import ./state { State }

pub fn hides_what_others_were_taught(
  edit db: State,
  user: User,
  code: Text,
  key: (Text, Text),
  other: Private<Vocabulary>,
) -> ProofOnly<Bool> fails nothing {
  claim result

  (_, delegate_id) = key
  if delegate_id == user.id { return proof_only(true) }
  before = reply_to(db, user, code)
  db.vocabularies.put(key, other)
  after = reply_to(db, user, code)
  proof_only(identical(before, after))
}

// A ruling names its challengers, but until there is one, only the response's own row has that.
pub fn hides_how_others_responded(
  edit db: State,
  user: User,
  code: Text,
  key: (Text, Int, Text),
  other: Private<Response>,
) -> ProofOnly<Bool> fails nothing {
  claim result

  (_, _, delegate_id) = key
  if delegate_id == user.id or not db.responses.has(key) { return proof_only(true) }
  before = reply_to(db, user, code)
  db.responses.put(key, other)
  after = reply_to(db, user, code)
  proof_only(identical(before, after))
}

// The script has the original meanings, and the words that are still to come.
pub fn hides_the_script_until_the_end(
  edit db: State,
  user: User,
  code: Text,
  key: Text,
  other: Private<Script>,
) -> ProofOnly<Bool> fails nothing {
  claim result

  if db.summits.get(key) is some(summit) and summit.stage is :over(_) { return proof_only(true) }
  before = reply_to(db, user, code)
  db.scripts.put(key, other)
  after = reply_to(db, user, code)
  proof_only(identical(before, after))
}

type Reply = shown(Visit) | refused(CallError) | failed(error.Error)

fn reply_to(db: State, user: User, code: Text) -> Reply {
  visit = chamber.visit(user, db, code) catch failure {
    return match failure {
      CallError(refusal) => :refused(refusal)
      error.Error(fault) => :failed(fault)
    }
  }

  :shown(visit)
}
