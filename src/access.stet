// Who may see and do what. Queries and mutations get their rows from these functions.
import calls
import server/backend { User }
import server/private_rows { Private }
import ./language { Entry }
import ./prizes
import ./rulings { Response, Turn }
import ./state { State }
import ./summit { Summit }

// The summits that the user hosts or has a seat at, with their codes.
pub fn summits_of(db: State, user: User) -> List<(Text, Summit)> {
  db.summits.all_with_key(it => it.member, user.id).to_list()
}

// For someone who has its code, which is enough to see its invitation and to take a seat.
pub fn invited_to(db: State, code: Str) -> Summit {
  db.summits.get(code)
    else fail calls.not_found("There's no summit with that code. It may have been canceled.")
}

pub fn as_member(db: State, user_id: Str, code: Str) -> Summit {
  claim succeeds == (db.summits.row(code) is some(saved) and saved.has_member(user_id))

  summit = invited_to(db, code)
  if not summit.has_member(user_id) { fail calls.not_found("You have no seat at this summit.") }
  summit
}

pub fn as_host(db: State, user_id: Str, code: Str) -> Summit {
  claim succeeds == (db.summits.row(code)?.host_id == user_id)

  summit = as_member(db, user_id, code)
  if summit.host_id != user_id { fail calls.forbidden("Only the host can do that.") }
  summit
}

pub fn as_delegate(db: State, user_id: Str, code: Str) -> Summit {
  summit = as_member(db, user_id, code)
  if not summit.is_seated(user_id) { fail calls.forbidden("You're only watching this summit.") }
  if not summit.present_ids().has(user_id) {
    was_put_out = summit.delegates.any(it => it.id == user_id and it.was_put_out)
    if was_put_out { fail calls.forbidden("You've been put out of this summit.") }
    fail calls.forbidden("You've walked out of this summit.")
  }

  summit
}

pub fn check_speaker(turn: Turn, user_id: Str) {
  if turn.speaker_id != user_id { fail calls.forbidden("It isn't your turn to translate.") }
}

pub fn check_listener(turn: Turn, user_id: Str) {
  if turn.speaker_id == user_id {
    fail calls.forbidden("You can't respond to your own answer.")
  }
}

pub fn check_challenger(summit: Summit, user_id: Str) {
  if summit.terms.is_high_stakes and not summit.holds_card(user_id) {
    fail calls.forbidden("You've spent your challenge card, so you can only accept.")
  }
}

// Says why this member can't put anyone out, however long the summit has waited.
pub fn obstacle_to_putting_out(db: State, user_id: Str, code: Str, summit: Summit) -> Text? {
  if db.is_awaiting(code, summit, user_id) { return "Make your own move first." }
  if summit.host_id == user_id or summit.present_ids().has(user_id) { return none }
  "Only the host or a delegate who is still at the table can do that."
}

// ## Secrets

// Returns none if the row is someone else's.
pub fn own<T>(user: User, stored: Private<T>) -> read T? {
  from stored

  claim (result is not none) == (stored.owner == user.id)

  stored.read(private_rows.read_as(user.id))
}

// This is empty before the summit begins, and for a host who only watches.
pub fn vocabulary(db: State, user: User, code: Str) -> List<Entry> {
  stored = db.vocabularies.get((code, user.id)) else return []
  own(user, stored)?.entries else []
}

pub fn response(db: State, user: User, code: Str, turn: Turn) -> Response? {
  stored = try db.responses.get((code, turn.number, user.id))
  own(user, stored)
}

// The original meanings of the words that were ruled on, which are secret until the summit is over.
pub fn original_meanings(db: State, user: User, code: Str) -> List<Entry>? {
  claim if result is some(entries) {
    db.summits.row(code) is some(saved)
      and saved.has_member(user.id)
      and saved.stage is :over(_)
      and every entry in entries { saved.rulings.any(ruling => ruling.turn.word == entry.word) }
  }

  // The words that it leaves out earn nothing, and so decide nothing.
  claim if result is some(entries) and db.summits.row(code) is some(saved) {
    every id: Text {
      prizes.earned(saved, entries, id) == prizes.earned(saved, db.dictionary(code), id)
        and saved.is_won_by(entries, id) == saved.is_won_by(db.dictionary(code), id)
    }
  }

  summit = try db.summits.get(code)
  if not summit.has_member(user.id) or summit.stage is not :over(_) { return none }
  stored = try db.scripts.get(code)
  script = try stored.read(private_rows.read_as(code))
  script.dictionary.filter(entry => summit.rulings.any(ruling => ruling.turn.word == entry.word))
}
