// What happens while delegates gather, before a summit begins.
import calls { Edit, Seen }
import server/backend { After, Tx, User }
import server/private_rows { Private }
import ../share/terms { Terms, TypedTerms, max_delegates, min_delegates }
import ./access
import ./deal { Deal }
import ./sound_meanings
import ./state { State }
import ./typed_terms

export mutation take_seat(edit db: State, edit tx: Tx, code: Text) {
  var summit = access.invited_to(db, code)
  summit.seat(tx.user_id)
  db.summits.put(code, summit)
}

export mutation give_up_seat(edit db: State, edit tx: Tx, code: Text) {
  var summit = access.as_member(db, tx.user_id, code)
  summit.vacate_seat(tx.user_id)
  db.summits.put(code, summit)
}

// This is the host's Remove button, so it also bars them from the summit.
export mutation unseat(edit db: State, edit tx: Tx, code: Text, delegate_id: Text) {
  var summit = access.as_host(db, tx.user_id, code)
  summit.remove_and_bar(delegate_id)
  db.summits.put(code, summit)
}

export mutation change_terms(
  edit db: State,
  edit tx: Tx,
  code: Text,
  change: Edit<TypedTerms>,
) -> TypedTerms {
  var summit = access.as_host(db, tx.user_id, code)
  summit.check_gathering()
  summit.terms = typed_terms.parse(change.over(summit.terms.as_typed()))
  db.summits.put(code, summit)
  summit.terms.as_typed()
}

export mutation cancel(edit db: State, edit tx: Tx, code: Text) {
  access.as_host(db, tx.user_id, code).check_gathering()
  db.summits.remove(code)
}

// ## Beginning

pub data Lineup { terms: Terms, delegate_ids: List<Text> }

// A transaction can't draw random numbers. So the deal is made first, for the lineup that the host
// saw, and is only saved if that's still the lineup.
export mutation begin(_user: User, code: Text, seen: Seen<Lineup>) -> After<Beginning, ()> {
  // So a refusal here can't say anything about the deal.
  claim succeeds == (2 <= seen.value.delegate_ids.size <= 8)

  Lineup { terms, delegate_ids } = seen.value
  if not (min_delegates <= delegate_ids.size <= max_delegates) {
    fail calls.invalid("A summit needs {min_delegates} to {max_delegates} delegates.")
  }

  After(Beginning { code, seen, deal: Deal(terms, delegate_ids) })
}

pub type Beginning { code: Text, seen: Seen<Lineup>, deal: Deal }
  claim @seen.value.delegate_ids.size >= min_delegates
  claim @deal.fits(@seen.value.terms, @seen.value.delegate_ids)

// They're for the same call and hand out the same first word, however else their deals differ.
pub spec fn Beginning.opens_like(self, other: Beginning) -> Bool {
  @code == other.code
    and identical(@seen, other.seen)
    and @deal.script.turns.first() == other.deal.script.turns.first()
}

pub Beginning is backend.Change {
  fn save(self, _user: User, edit db: State, edit tx: Tx) {
    claim if succeeds and sound_meanings.notes_are_sound(old db) {
      sound_meanings.notes_are_sound(db)
    }

    var summit = access.as_host(db, tx.user_id, @code)
    summit.check_gathering()
    @seen.check_unchanged(Lineup { terms: summit.terms, delegate_ids: summit.delegate_ids() })

    db.scripts.insert(@code, Private(@code, @deal.script))
    for delegate_id, vocabulary in @deal.vocabularies {
      invariant every id, taught in @deal.vocabularies {
        _rest.has(id) or db.vocabularies.row((@code, id)) == Private(id, taught)
      }

      invariant every code: Text, id: Text {
        identical(db.vocabularies.row((code, id)), (old db).vocabularies.row((code, id)))
          or (code == @code
            and sound_meanings.opened(db.vocabularies.row((code, id))) is some(taught)
            and taught.agrees_with(@deal.script))
      }

      db.vocabularies.insert((@code, delegate_id), Private(delegate_id, vocabulary))
    }

    prove @deal.script.fits(summit.terms, summit.delegate_ids())
    prove every id in summit.delegate_ids() {
      @deal.vocabularies.get(id) is some(taught)
        and taught.agrees_with(@deal.script)
        and db.vocabularies.row((@code, id)) == Private(id, taught)
    }

    summit.move_to(:translating(@deal.script.turns[0]), tx.now)
    db.summits.put(@code, summit)
  }
}
