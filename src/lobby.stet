// What happens while delegates gather, before a summit begins.
import calls { Edit }
import server/backend { Tx, User }
import ../share/terms { TypedTerms }
import ./access
import ./state { State }
import ./typed_terms

export mutation take_seat(edit db: State, edit tx: Tx, code: Text) {
  var summit = access.invited_to(db, code)
  summit.seat(tx.user_id)
  db.summits.put(code, summit)
}

export mutation give_up_seat(edit db: State, edit tx: Tx, code: Text) {
  var summit = access.as_member(db, tx.user_id, code)
  summit.unseat(tx.user_id)
  db.summits.put(code, summit)
}

export mutation unseat(edit db: State, edit tx: Tx, code: Text, delegate_id: Text) {
  var summit = access.as_host(db, tx.user_id, code)
  summit.unseat(delegate_id)
  db.summits.put(code, summit)
}

export mutation change_terms(
  edit db: State,
  edit tx: Tx,
  code: Text,
  change: Edit<TypedTerms>,
) -> TypedTerms {
  var summit = access.as_host(db, tx.user_id, code)
  summit.terms = typed_terms.parse(change.over(summit.terms.as_typed()))
  db.summits.put(code, summit)
  summit.terms.as_typed()
}

export mutation cancel(edit db: State, edit tx: Tx, code: Text) {
  _ = access.as_host(db, tx.user_id, code)
  db.summits.remove(code)
}
