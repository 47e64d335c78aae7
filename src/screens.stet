// What it means for a summit's screen to tell the truth. `chamber.visit` claims these of its reply.
import server/private_rows { Private }
import ../share/glossary { Glossary }
import ../share/spelling { is_same_meaning }
import ./chamber { Chamber }
import ./deal { Vocabulary }
import ./known_words
import ./phrasebook
import ./reputation
import ./rulings { Speech, judge, phrasebook_entry }
import ./sound_meanings { opened }
import ./soundness
import ./state { State }
import ./zero_sum

// The word and the answer are those that will be judged, and the deadline is the real one. The
// placards say who is the user, who has left and how, who is awaited and who holds a card.
pub spec fn floor_is_true(room: Chamber, db: State, user_id: Str, code: Str) -> Bool {
  summit = db.summits.row(code) else return false
  room.stage == summit.stage
    and room.terms == summit.terms
    and room.deadline == summit.deadline()
    and room.seats.map(seat => seat.has_left) == summit.delegates.map(it => it.has_left)
    and room.seats.map(seat => seat.was_put_out) == summit.delegates.map(it => it.was_put_out)
    and every seat in room.seats {
      seat.is_you == (seat.id == user_id)
        and seat.is_awaited == db.is_awaiting(code, summit, seat.id)
        and seat.has_card
          == (summit.holds_card(seat.id) and not (seat.is_you and room.your_response == :challenge))
    }
}

// The phrasebook is the judge's, and the user's notes are their own, corrected by that phrasebook.
pub spec fn papers_are_true(room: Chamber, db: State, user_id: Str, code: Str) -> Bool {
  summit = db.summits.row(code) else return false
  are_corrected = every note in room.your_notes {
    phrasebook.is_correction(
      note.overruled_by,
      note.taught,
      phrasebook_entry(summit.rulings, note.word),
    )
  }

  are_own = every taught: Vocabulary {
    if db.vocabularies.row((code, user_id)) == Private(user_id, taught) {
      phrasebook.are_notes_on(room.your_notes, taught.entries)
    }
  }

  phrasebook.is_in_force(room.phrasebook, summit.rulings) and are_corrected and are_own
}

// The words to put beside the meanings are those that the user could look up for themselves.
pub spec fn glosses_are_true(room: Chamber, db: State, user_id: Str, code: Str) -> Bool {
  summit = db.summits.row(code) else return false
  taught = match db.vocabularies.row((code, user_id)) {
    some(stored) if stored.owner == user_id => opened(stored)?.entries else []
    else => []
  }

  known_words.are_glosses_of(room.known_words, summit.rulings, taught)
}

// Nobody is misled by the words beside a meaning. A word is there exactly when the user knows it,
// and a speaker who gave that meaning for it would be upheld.
pub proof fn glossary_agrees_with_the_judge(
  room: Chamber,
  db: State,
  user_id: Text,
  code: Text,
  speech: Speech,
  challenger_ids: [Text],
) {
  require sound_meanings.are_sound(db) and glosses_are_true(room, db, user_id, code)
  require not challenger_ids.is_empty()

  spec word = speech.turn.word
  spec is_upheld = db.summits.row(code) is some(summit)
    and opened(db.scripts.row(code)) is some(script)
    and script.original_meaning(word) is some(original)
    and judge(summit.rulings, speech, original, challenger_ids).verdict is :upheld
  claim Glossary(room.known_words).words_for(speech.answer).has(word)
    == (is_upheld and any it in room.known_words { it.word == word })

  proof glossary.finds_just_its_glosses(room.known_words, speech.answer, word)
  prove every gloss in room.known_words {
    if gloss.word == word { is_upheld == is_same_meaning(speech.answer, gloss.meaning) }
  }
}

// Every delegate has a placard, with the reputation that the minutes add up to.
pub spec fn scores_are_true(room: Chamber, db: State, code: Str) -> Bool {
  summit = db.summits.row(code) else return false
  room.rulings == summit.rulings
    and room.seats.map(seat => seat.id) == summit.delegate_ids()
    and every seat in room.seats { seat.reputation == reputation.score(summit.rulings, seat.id) }
}

// However play goes, no point is made or lost.
pub proof fn placards_add_up(room: Chamber, db: State, code: Text) {
  require soundness.is_sound(db) and scores_are_true(room, db, code)
  claim room.seats.sum(seat => seat.reputation) == 10 * room.seats.size

  if db.summits.row(code) is some(summit) {
    zero_sum.total_never_changes(summit.rulings, room.seats.map(seat => seat.id))
  }
}

// A summit that's over shows what was paid and who won. deal_rules.stet sees to it that it has a
// script.
pub spec fn winners_are_true(room: Chamber, db: State, code: Str) -> Bool {
  summit = db.summits.row(code) else return false
  match room.results {
    some(results) => summit.stage is :over(_) and results.are_true(summit, db.dictionary(code))
    none => summit.stage is not :over(_) or db.scripts.row(code)?.owner != code
  }
}

pub proof fn nobody_who_left_wins(room: Chamber, db: State, code: Text) {
  require soundness.is_sound(db) and winners_are_true(room, db, code)
  claim if db.summits.row(code) is some(summit) and room.results is some(results) {
    every delegate in summit.delegates {
      every it in results.standings {
        not (it.id == delegate.id and delegate.has_left and it.is_winner)
      }
    }
  }
}
