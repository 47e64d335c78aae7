// Convening a summit, and listing one's own.
import calls
import server/backend { After, Tx, User }
import ../share/terms { Terms, TypedTerms }
import ./access
import ./account
import ./codes
import ./language { Entry }
import ./state { State }
import ./summit { Summit }
import ./typed_terms

pub type Progress = your_move | under_way | gathering | won | over

pub data Listing {
  key code: Text,
  title: Text,
  convened_at: Moment,
  delegates: List<Text>,
  progress: Progress,
}

const max_listed = 60

export query mine(user: User, db: State) -> List<Listing> {
  most_pressing(access.summits_of(db, user)).map(((code, summit)) => {
    listing(db, code, summit, progress_for(db, user, code, summit))
  })
}

fn listing(db: State, code: Str, summit: Summit, progress: Progress) -> Listing {
  Listing {
    code,
    title: summit.terms.title,
    convened_at: summit.convened_at,
    delegates: summit.delegates.map(delegate => account.name_of(db, delegate.id)),
    progress,
  }
}

// Gives those that aren't over first, and then the newest first. The rest are dropped before
// anyone works out who won them, since that takes judging each word.
fn most_pressing(take summits: List<(Text, Summit)>) -> List<(Text, Summit)> {
  summits.sort_by(((_, summit)) => (summit.stage is :over(_), -summit.convened_at.ms()))
  summits.truncate(max_listed)
  summits
}

fn progress_for(db: State, user: User, code: Str, summit: Summit) -> Progress {
  claim if db.summits.row(code) == summit {
    (result is :won) == summit.is_won_by(db.dictionary(code), user.id)
  }

  match summit.stage {
    :gathering => :gathering
    :over(_) => {
      // Without prizes, the original meanings make no difference to who won.
      originals: List<Entry> = if summit.terms.is_high_stakes {
        access.original_meanings(db, user, code) else panic("it's theirs, and it's over")
      } else {
        []
      }

      if summit.winner_ids(originals).has(user.id) { :won } else { :over }
    }
    else => if db.is_awaiting(code, summit, user.id) { :your_move } else { :under_way }
  }
}

// Returns the new summit's code.
export mutation convene(user: User, typed: TypedTerms) -> After<Convening, Text> {
  After(Convening { code: codes.draw(user.id), terms: typed_terms.parse(typed) })
}

pub type Convening { code: Text, terms: Terms }

pub Convening is backend.Change {
  fn save(self, _user: User, edit db: State, edit tx: Tx) -> Text {
    add(edit db, tx, @code, @terms)
    @code
  }
}

// Adds a summit whose host is the caller.
pub fn add(edit db: State, tx: Tx, code: Str, take terms: Terms) {
  if db.summits.has(code) { fail calls.invalid("That didn't work. Please try again.") }
  db.summits.insert(code, Summit(tx.user_id, terms, tx.now))
}
