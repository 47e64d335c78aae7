// Why a note or an upheld answer can stand in for an original meaning, which is secret. As with
// soundness.stet, `State.rules` has every change prove that this stays true, and none of it runs.
import server/private_rows { Private }
import ../share/spelling { is_same_meaning }
import ./deal { Script }
import ./rulings { Ruling }
import ./state { State }

pub spec fn are_sound(db: State) -> Bool { notes_are_sound(db) and verdicts_are_sound(db) }

pub proof fn new_server_is_sound() { claim are_sound(State {}) }

// What anyone was taught agrees with the original meanings.
pub spec fn notes_are_sound(db: State) -> Bool {
  every code: Text, id: Text {
    if db.vocabularies.row((code, id)) is some(stored) {
      opened(db.scripts.row(code)) is some(script)
        and opened(stored) is some(taught)
        and taught.agrees_with(script)
    }
  }
}

pub spec fn verdicts_are_sound(db: State) -> Bool {
  every code: Text {
    if db.summits.row(code) is some(summit) and not summit.rulings.is_empty() {
      opened(db.scripts.row(code)) is some(script) and fit(summit.rulings, script)
    }
  }
}

// Each word that was ruled on has an original meaning. Unless the word is in the phrasebook, no
// other answer has been upheld for it. `returns` spares each change a proof that comparing two
// meanings can't panic.
pub spec fn fit(rulings: [Ruling], script: Script) -> Bool {
  every ruling in rulings {
    script.original_meaning(ruling.turn.word) is some(original)
      and (ruling.verdict is not :upheld
        or (if is_same_meaning(ruling.answer, original) returns is_same { is_same })
        or any it in rulings { it.verdict is :accepted and it.turn.word == ruling.turn.word })
  }
}

// What's in a private row, whoever owns it.
pub spec fn opened<T: Copy>(row: Private<T>?) -> T? {
  stored = try row
  stored.read(private_rows.read_as(stored.owner))
}
