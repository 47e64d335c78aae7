// Who may see and do what. Queries and mutations get their rows from these functions, and don't
// test the user themselves.
import server/backend { User }
import ./state { State }
import ./summit { Summit }

// The summits that the user hosts or has a seat at, with their codes.
pub fn summits_of(db: State, user: User) -> List<(Text, Summit)> {
  db.summits.all_with_key(it => it.member, user.id).to_list()
}
