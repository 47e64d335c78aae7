// Playing again. A rematch is a new summit on the same terms, whose code is shown to the members of
// the old one. Each of them decides whether to take a seat.
import calls
import server/backend { After, Tx, User }
import ./access
import ./codes
import ./state { State }
import ./summits

// Returns the rematch's code, whether it's new or has been called already.
export mutation call(user: User, code: Text) -> After<Calling, Text> {
  After(Calling { code, new_code: codes.draw(user.id) })
}

pub type Calling { code: Text, new_code: Text }

pub Calling is backend.Change {
  fn save(self, _user: User, edit db: State, edit tx: Tx) -> Text {
    summit = access.as_host(db, tx.user_id, @code)
    if summit.stage is not :over(_) { fail calls.invalid("This summit isn't over yet.") }
    if db.rematch_of(@code) is some(called) { return called }

    summits.add(edit db, tx, @new_code, summit.terms)
    db.rematches.put(@code, @new_code)
    @new_code
  }
}
