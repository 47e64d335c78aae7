// Convening a summit, and listing one's own.
import calls
import server/backend { After, Tx, User }
import ../share/terms { Terms, TypedTerms }
import ./access
import ./account
import ./codes
import ./state { State }
import ./summit { Summit }
import ./typed_terms

pub data Listing { key code: Text, title: Text, host: Text, delegate_count: Int }

// Gives the newest first.
export query mine(user: User, db: State) -> List<Listing> {
  newest_first =
    access.summits_of(db, user).sorted_by(((_, summit)) => summit.convened_at).reversed()
  newest_first.map(((code, summit)) => Listing {
    code,
    title: summit.terms.title,
    host: account.name_of(db, summit.host_id),
    delegate_count: summit.delegates.size,
  })
}

// Returns the new summit's code.
export mutation convene(_user: User, typed: TypedTerms) -> After<Convening, Text> {
  After(Convening { code: codes.draw(), terms: typed_terms.parse(typed) })
}

data Convening { code: Text, terms: Terms }

Convening is backend.Change {
  fn save(self, _user: User, edit db: State, edit tx: Tx) -> Text {
    if db.summits.has(@code) { fail calls.invalid("That didn't work. Please try again.") }
    db.summits.insert(@code, Summit(tx.user_id, @terms, tx.now))
    @code
  }
}
