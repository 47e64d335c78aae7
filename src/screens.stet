// What it means for a summit's screen to tell the truth. `chamber.visit` claims these of its reply.
import server/private_rows { Private }
import ./chamber { Chamber }
import ./deal { Vocabulary }
import ./phrasebook
import ./reputation
import ./rulings { phrasebook_entry }
import ./soundness
import ./state { State }
import ./zero_sum

// The word and the answer are those that will be judged, and the deadline is the real one. The
// placards say who is the user, who has left and how, who is awaited and who holds a card.
pub spec fn floor_is_true(room: Chamber, db: State, user_id: Str, code: Str) -> Bool {
  summit = db.summits.row(code) else return false
  room.stage == summit.stage
    and room.terms == summit.terms
    and room.deadline == summit.deadline()
    and room.seats.map(seat => seat.has_left) == summit.delegates.map(it => it.has_left)
    and room.seats.map(seat => seat.was_put_out) == summit.delegates.map(it => it.was_put_out)
    and every seat in room.seats {
      seat.is_you == (seat.id == user_id)
        and seat.is_awaited == db.is_awaiting(code, summit, seat.id)
        and seat.has_card
          == (summit.holds_card(seat.id) and not (seat.is_you and room.your_response == :challenge))
    }
}

// The phrasebook is the judge's, and the user's notes are their own, corrected by that phrasebook.
pub spec fn papers_are_true(room: Chamber, db: State, user_id: Str, code: Str) -> Bool {
  summit = db.summits.row(code) else return false
  are_corrected = every note in room.your_notes {
    phrasebook.is_correction(
      note.overruled_by,
      note.taught,
      phrasebook_entry(summit.rulings, note.word),
    )
  }

  are_own = every taught: Vocabulary {
    if db.vocabularies.row((code, user_id)) == Private(user_id, taught) {
      phrasebook.are_notes_on(room.your_notes, taught.entries)
    }
  }

  phrasebook.is_in_force(room.phrasebook, summit.rulings) and are_corrected and are_own
}

// Every delegate has a placard, with the reputation that the minutes add up to.
pub spec fn scores_are_true(room: Chamber, db: State, code: Str) -> Bool {
  summit = db.summits.row(code) else return false
  room.rulings == summit.rulings
    and room.seats.map(seat => seat.id) == summit.delegate_ids()
    and every seat in room.seats { seat.reputation == reputation.score(summit.rulings, seat.id) }
}

// However play goes, no point is made or lost.
pub proof fn placards_add_up(room: Chamber, db: State, code: Text) {
  require soundness.is_sound(db) and scores_are_true(room, db, code)
  claim room.seats.sum(seat => seat.reputation) == 10 * room.seats.size

  if db.summits.row(code) is some(summit) {
    zero_sum.total_never_changes(summit.rulings, room.seats.map(seat => seat.id))
  }
}

// A summit that's over shows what was paid and who won. deal_rules.stet sees to it that it has a
// script.
pub spec fn winners_are_true(room: Chamber, db: State, code: Str) -> Bool {
  summit = db.summits.row(code) else return false
  match room.results {
    some(results) => summit.stage is :over(_) and results.are_true(summit, db.dictionary(code))
    none => summit.stage is not :over(_) or db.scripts.row(code)?.owner != code
  }
}

pub proof fn nobody_who_left_wins(room: Chamber, db: State, code: Text) {
  require soundness.is_sound(db) and winners_are_true(room, db, code)
  claim if db.summits.row(code) is some(summit) and room.results is some(results) {
    every delegate in summit.delegates {
      every it in results.standings {
        not (it.id == delegate.id and delegate.has_left and it.is_winner)
      }
    }
  }
}
