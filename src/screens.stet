// What it means for a summit's screen to tell the truth. `chamber.visit` claims these of its reply.
import server/private_rows { Private }
import ./chamber { Chamber }
import ./deal { Vocabulary }
import ./phrasebook
import ./rulings { phrasebook_entry }
import ./state { State }

// The phrasebook is the judge's, and the user's notes are their own, corrected by that phrasebook.
pub spec fn papers_are_true(room: Chamber, db: State, user_id: Str, code: Str) -> Bool {
  summit = db.summits.row(code) else return false
  are_corrected = every note in room.your_notes {
    phrasebook.is_correction(
      note.overruled_by,
      note.taught,
      phrasebook_entry(summit.rulings, note.word),
    )
  }

  are_own = every taught: Vocabulary {
    if db.vocabularies.row((code, user_id)) == Private(user_id, taught) {
      phrasebook.are_notes_on(room.your_notes, taught.entries)
    }
  }

  phrasebook.is_in_force(room.phrasebook, summit.rulings) and are_corrected and are_own
}
