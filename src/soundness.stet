// What's true of the saved summits at all times. A new server starts out sound, and `State.rules`
// has every change prove that it stays so. None of this runs, so it doesn't test rows that another
// release saved.
import server/private_rows { Private }
import ./cards
import ./rulings { Response, Turn }
import ./state { State }
import ./summit { Summit }

pub spec fn is_sound(db: State) -> Bool {
  seats_are_sound(db)
    and removals_are_sound(db)
    and stakes_are_sound(db)
    and responses_are_sound(db)
    and cards_are_sound(db)
    and none_is_stuck(db)
}

pub proof fn new_server_is_sound() { claim is_sound(State {}) }

// There are at most eight seats, nobody has two, and nobody leaves before the summit begins.
pub spec fn seats_are_sound(db: State) -> Bool {
  every code: Text {
    if db.summits.row(code) is some(summit) {
      summit.delegates.size <= 8
        and summit.delegates.all_distinct(delegate => delegate.id)
        and (summit.stage is not :gathering or every it in summit.delegates { not it.has_left })
    }
  }
}

// Nobody who was removed has a seat, and the host is never barred.
pub spec fn removals_are_sound(db: State) -> Bool {
  every code: Text {
    if db.summits.row(code) is some(summit) {
      every id in summit.removed_ids { id != summit.host_id and not summit.delegate_ids().has(id) }
    }
  }
}

// Whoever has a point at stake has a seat, and nobody challenges twice or challenges themselves.
pub spec fn stakes_are_sound(db: State) -> Bool {
  every code: Text {
    if db.summits.row(code) is some(summit) { has_sound_stakes(summit) }
  }
}

pub spec fn has_sound_stakes(summit: Summit) -> Bool {
  (summit.stage is not :gathering or summit.rulings.is_empty())
    and (if summit.stage.turn() is some(turn) { summit.delegate_ids().has(turn.speaker_id) })
    and every ruling in summit.rulings { ruling.is_among(summit.delegate_ids()) }
}

// Nobody has responded to an answer that's yet to be given, or to their own on the floor.
pub spec fn responses_are_sound(db: State) -> Bool {
  every code: Text, number: Int, id: Text {
    if db.responses.row((code, number, id)) is not none {
      db.summits.row(code) is some(summit) and could_have_responded(summit, number, id)
    }
  }
}

spec fn could_have_responded(summit: Summit, number: Int, id: Str) -> Bool {
  match summit.stage {
    :gathering => false
    :translating(turn) => number < turn.number
    :responding(speech) => {
      number < speech.turn.number or (number == speech.turn.number and id != speech.turn.speaker_id)
    }
    :over(_) => true
  }
}

// At high stakes, nobody has challenged twice without being handed a word in between. That counts a
// challenge that's yet to be ruled on.
pub spec fn cards_are_sound(db: State) -> Bool {
  every code: Text {
    if db.summits.row(code) is some(summit) { has_sound_cards(db, code, summit) }
  }
}

pub spec fn has_sound_cards(db: State, code: Str, summit: Summit) -> Bool {
  if not summit.terms.is_high_stakes { return true }
  cards.are_spaced(summit.rulings)
    and if summit.stage is :responding(speech) {
      every id: Text {
        if db.responses.row((code, speech.turn.number, id)) == Private(id, Response.challenge) {
          not cards.is_spent(summit.rulings, id)
        }
      }
    }
}

// A summit that's under way is waiting for someone who is still at the table.
pub spec fn none_is_stuck(db: State) -> Bool {
  every code: Text {
    if db.summits.row(code) is some(summit) {
      match summit.stage {
        :translating(turn) => {
          summit.present_ids().has(turn.speaker_id) and summit.present_ids().size >= 2
        }
        :responding(speech) => awaits_a_response(db, code, summit, speech.turn)
        :gathering | :over(_) => true
      }
    }
  }
}

pub spec fn awaits_a_response(db: State, code: Str, summit: Summit, turn: Turn) -> Bool {
  any id in summit.present_ids() {
    id != turn.speaker_id and db.responses.row((code, turn.number, id)) is none
  }
}

// ## For the proofs

pub spec fn is_fit_for_ruling(db: State, code: Str, summit: Summit) -> Bool {
  has_sound_stakes(summit)
    and summit.delegates.all_distinct(it => it.id)
    and if summit.stage is :responding(speech) {
      db.responses.row((code, speech.turn.number, speech.turn.speaker_id)) is none
    }
}

// Of two delegates, one isn't the speaker.
pub proof fn someone_listens(summit: Summit, speaker_id: Text) {
  claim if summit.delegates.all_distinct(it => it.id) and summit.present_ids().size >= 2 {
    any id in summit.present_ids() { id != speaker_id }
  }

  present_ids = summit.present_ids()
  if summit.delegates.all_distinct(it => it.id) and present_ids.size >= 2 {
    prove present_ids.all_distinct(id => id)
    prove present_ids[0] != present_ids[1]
  }
}
