// What the server saves, and the rules that it follows. Rows are held in memory, and each change is
// synced to a log on disk before the reply is sent.
import server/members
import server/private_rows { Private }
import server/saved_state
import server/store
import ./deal { Script, Vocabulary }
import ./deal_rules
import ./language { Entry }
import ./play_rules
import ./roles { Role }
import ./rulings { Response, Turn }
import ./sound_meanings
import ./soundness
import ./summit { Summit }
import ./summit_rules
import ./turn_rules
import ./wait_rules

// A form shows the message that follows each `where`.
pub type UserName = Text
  where not it.is_blank() and it.char_count() <= 100, "Enter a name of up to 100 characters."

pub data SummitIndexes { member: store.Index<Text> }

pub SummitIndexes is store.Indexes<Text, Summit> {
  fn add_keys(edit self, _code: Text, summit: Summit) {
    if not summit.is_seated(summit.host_id) { @member.add(summit.host_id) }
    for delegate in summit.delegates { @member.add(delegate.id) }
  }
}

pub type State {
  // By user id. Other players see these, and never an email address.
  pub names: store.Table<Text, UserName> = store.Table(),
  pub summits: store.Table<Text, Summit, store.InMemory, SummitIndexes> = store.Table(),  // by code
  pub rematches: store.Table<Text, Text> = store.Table(),  // from one summit's code to the next

  // By code. A script's owner is that code, so it's no user's.
  pub scripts: store.Table<Text, Private<Script>> = store.Table(),

  // By code and delegate.
  pub vocabularies: store.Table<(Text, Text), Private<Vocabulary>> = store.Table(),

  // By code, turn and delegate. That there's a row says that they've responded, but not how.
  pub responses: store.Table<(Text, Int, Text), Private<Response>> = store.Table(),
}

pub State is store.Tables

pub fn State.has_responded(self, code: Str, turn: Turn, delegate_id: Str) -> Bool {
  @responses.has((code, turn.number, delegate_id))
}

pub fn State.is_awaiting(self, code: Str, summit: Summit, id: Str) -> Bool {
  match summit.stage {
    :translating(turn) => id == turn.speaker_id
    :responding(speech) => {
      summit.present_ids().has(id)
        and id != speech.turn.speaker_id
        and not @has_responded(code, speech.turn, id)
    }
    :gathering | :over(_) => false
  }
}

// The delegates whom the summit is waiting for.
pub fn State.awaited_ids(self, code: Str, summit: Summit) -> List<Text> {
  claim every id: Text { result.has(id) == @is_awaiting(code, summit, id) }

  match summit.stage {
    :translating(turn) => [turn.speaker_id]
    :responding(speech) => {
      // The table is read in a `map`, where secrecy.stet's proof can follow it.
      roll = summit.present_ids().map(id => (id, @has_responded(code, speech.turn, id)))
      yet_to_respond(roll, speech.turn)
    }
    :gathering | :over(_) => []
  }
}

fn yet_to_respond(roll: [(Text, Bool)], turn: Turn) -> List<Text> {
  roll.filter(((id, has_responded)) => id != turn.speaker_id and not has_responded).map(it => it.0)
}

// The original meanings, for claims to go by. No code can call this.
pub spec fn State.dictionary(self, code: Str) -> List<Entry> {
  stored = @scripts.row(code) else return []
  stored.read(private_rows.read_as(code))?.dictionary else []
}

// Returns none if no rematch was called, or if it was canceled.
pub fn State.rematch_of(self, code: Str) -> Text? {
  next = try @rematches.get(code)
  if @summits.has(next) { next } else { none }
}

pub const database = saved_state.Database<State>.new()

// Users sign in with an email address that they've shown is theirs. Their session is in a cookie.
pub const store_options: saved_state.Options = saved_state.Options {
  members: members.Options {
    token_transport: :cookie,
    names: :confirmed_emails,
    // So that an admin who leaves can be removed by another. Any admin can then demote or disable
    // the rest.
    top_role: Role.admin.rank(),
  },
}

pub State is saved_state.Stored {
  keeps_members = true
  keeps_jobs = true
  staff_role = Role.staff.rank()  // The lowest rank for an export that takes `Staff`.

  // This runs after every change, whichever mutation, job or sign-up made it. If a rule is broken,
  // nothing is saved. `stet prove` also shows that no mutation breaks one that has a
  // `proved require`.
  fn rules(before: State, after: State, edit tx: saved_state.Tx) {
    // A new table won't compile until it's listed here. Those with `_` have rules in other files.
    State { names, summits: _, rematches: _, scripts: _, vocabularies: _, responses: _ } = after

    only_own_name = names.all_changes(before.names, (member_id, _, _) => member_id == tx.user_id)
    tx.guard_rule(
      "only staff can set someone else's name",
      only_own_name or tx.role >= Role.staff.rank(),
    )

    summit_rules.keep(before, after, edit tx)
    deal_rules.keep(before, after, edit tx)
    play_rules.keep(before, after, edit tx)
    turn_rules.keep(before, after, edit tx)
    wait_rules.keep(before, after, edit tx)

    // Only the tests that break a rule on purpose skip the proof, as package.stet makes sure. The
    // parts come first because each is a smaller search, and the last line checks that none is
    // missed.
    if not tx.skips_proof {
      proved require if soundness.is_sound(before) { soundness.seats_are_sound(after) }
      proved require if soundness.is_sound(before) { soundness.removals_are_sound(after) }
      proved require if soundness.is_sound(before) { soundness.stakes_are_sound(after) }
      proved require if soundness.is_sound(before) { soundness.responses_are_sound(after) }
      proved require if soundness.is_sound(before) { soundness.cards_are_sound(after) }
      proved require if soundness.is_sound(before) { soundness.none_is_stuck(after) }
      proved require if soundness.is_sound(before) { soundness.is_sound(after) }
      proved require if sound_meanings.notes_are_sound(before) {
        sound_meanings.notes_are_sound(after)
      }

      proved require if sound_meanings.verdicts_are_sound(before) {
        sound_meanings.verdicts_are_sound(after)
      }
    }
  }

  fn invariants(before: State, after: State, edit checks: saved_state.Checks) {
    are_distinct = after.summits.all_new_values(
      before.summits,
      summit => summit.delegate_ids(),
      ids => Set.of(ids).size == ids.size,
    )
    checks.guard_rule("nobody has two seats", are_distinct)
  }
}

// Tests each summit that a change has edited, given its code, what it was and what it is now.
pub fn all_edits(before: State, after: State, rule: fn(Text, Summit, Summit) -> Bool) -> Bool {
  after.summits.all_changes(before.summits, (code, old_summit, new_summit) => {
    (some(was), some(now)) = (old_summit, new_summit) else return true
    rule(code, was, now)
  })
}
