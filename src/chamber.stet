// What someone sees when they open a summit.
import server/backend { Now, User }
import ../share/glossary { Gloss }
import ../share/nations { Nation }
import ../share/terms { Terms }
import ./access
import ./account
import ./known_words
import ./phrasebook
import ./reputation
import ./results
import ./rulings { Response }
import ./screens
import ./state { State }
import ./summit { Stage }

// The page knows these by the names that they have here.
pub type Note = phrasebook.Note
pub type Phrase = phrasebook.Phrase
pub type Results = results.Results
pub type Ruling = rulings.Ruling
pub type Standing = results.Standing
pub type Turn = rulings.Turn

pub type Visit = outside(Invitation) | inside(Chamber)

// All that's shown to someone who only has the code. `obstacle` says why they can't take a seat.
pub data Invitation { title: Text, host: Text, obstacle: Text? }

pub data Chamber {
  code: Text,
  terms: Terms,
  host: Text,
  is_host: Bool,
  seats: List<Seat>,
  stage: Stage,
  deadline: Moment?,
  may_put_out: Bool,  // once the deadline has passed
  your_notes: List<Note>,
  your_response: Response?,
  rulings: List<Ruling>,
  phrasebook: List<Phrase>,
  known_words: List<Gloss>,
  results: Results?,
  rematch_code: Text?,
}

pub data Seat {
  key id: Text,
  name: Text,
  nation: Nation,
  is_you: Bool,
  is_awaited: Bool,
  has_left: Bool,
  was_put_out: Bool,
  has_card: Bool,
  reputation: Int,  // from play, without any prize
}

export query visit(user: User, db: State, code: Text) -> Visit {
  claim (succeeds and result is :inside(_))
    == (db.summits.row(code) is some(saved)
      and (saved.host_id == user.id or saved.delegate_ids().has(user.id)))
  claim if succeeds and result is :inside(room) { screens.floor_is_true(room, db, user.id, code) }
  claim if succeeds and result is :inside(room) { screens.papers_are_true(room, db, user.id, code) }
  claim if succeeds and result is :inside(room) {
    screens.glosses_are_true(room, db, user.id, code)
  }

  claim if succeeds and result is :inside(room) { screens.scores_are_true(room, db, code) }
  claim if succeeds and result is :inside(room) { screens.winners_are_true(room, db, code) }
  claim if succeeds and result is :inside(room) and db.vocabularies.row((code, user.id)) is none {
    room.your_notes.is_empty()
  }

  summit = access.invited_to(db, code)
  if summit.has_member(user.id) { return :inside(chamber_for(db, user, code)) }

  :outside(Invitation {
    title: summit.terms.title,
    host: account.name_of(db, summit.host_id),
    obstacle: summit.obstacle_to_seating(user.id),
  })
}

// A deadline goes by this clock, and a player's own may be wrong.
export query server_time(_user: User, now: Now) -> Moment { now }

fn chamber_for(db: State, user: User, code: Str) -> Chamber {
  summit = access.as_member(db, user.id, code)
  vocabulary = access.vocabulary(db, user, code)
  awaited_ids = db.awaited_ids(code, summit)
  your_response = if summit.stage.turn() is some(turn) {
    access.response(db, user, code, turn)
  } else {
    none
  }

  Chamber {
    code,
    terms: summit.terms,
    host: account.name_of(db, summit.host_id),
    is_host: summit.host_id == user.id,
    seats: summit.delegates.map(delegate => Seat {
      id: delegate.id,
      name: account.name_of(db, delegate.id),
      nation: delegate.nation,
      is_you: delegate.id == user.id,
      is_awaited: awaited_ids.has(delegate.id),
      has_left: delegate.has_left,
      was_put_out: delegate.was_put_out,
      has_card: summit.holds_card(delegate.id)
        and not (delegate.id == user.id and your_response is some(:challenge)),
      reputation: reputation.of(summit.rulings, delegate.id),
    }),
    stage: summit.stage,
    deadline: summit.deadline(),
    may_put_out: access.obstacle_to_putting_out(db, user.id, code, summit) is none,
    your_notes: phrasebook.notes(summit.rulings, vocabulary),
    your_response,
    rulings: summit.rulings,
    phrasebook: phrasebook.entries(summit.rulings),
    known_words: known_words.glosses(summit.rulings, vocabulary),
    results: access.original_meanings(db, user, code).map(it => results.Results(summit, it)),
    rematch_code: db.rematch_of(code),
  }
}
