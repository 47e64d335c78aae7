// What the server saves, and the rules that it follows. Rows are held in memory, and each change is
// synced to a log on disk before the reply is sent.
import server/members
import server/private_rows { Private }
import server/saved_state
import server/store
import ./deal { Script, Vocabulary }
import ./play_rules
import ./roles { Role }
import ./rulings { Response, Turn }
import ./summit { Summit }
import ./summit_rules

// A form shows the message that follows each `where`.
pub type UserName = Text
  where not it.is_blank() and it.char_count() <= 100, "Enter a name of up to 100 characters."

pub data SummitIndexes { member: store.Index<Text> }

pub SummitIndexes is store.Indexes<Text, Summit> {
  fn add_keys(edit self, _code: Text, summit: Summit) {
    if not summit.is_seated(summit.host_id) { @member.add(summit.host_id) }
    for delegate in summit.delegates { @member.add(delegate.id) }
  }
}

pub type State {
  // By user id. Show these to others, and not email addresses.
  pub names: store.Table<Text, UserName> = store.Table(),
  pub summits: store.Table<Text, Summit, store.InMemory, SummitIndexes> = store.Table(),  // by code
  pub rematches: store.Table<Text, Text> = store.Table(),  // from one summit's code to the next

  // By code. A script's owner is that code, so it's no user's.
  pub scripts: store.Table<Text, Private<Script>> = store.Table(),

  // By code and delegate.
  pub vocabularies: store.Table<(Text, Text), Private<Vocabulary>> = store.Table(),

  // By code, turn and delegate. That there's a row says that they've responded, but not how.
  pub responses: store.Table<(Text, Int, Text), Private<Response>> = store.Table(),
}

pub State is store.Tables

pub fn State.has_responded(self, code: Str, turn: Turn, delegate_id: Str) -> Bool {
  @responses.has((code, turn.number, delegate_id))
}

// The delegates whom the summit is waiting for.
pub fn State.awaited_ids(self, code: Str, summit: Summit) -> List<Text> {
  match summit.stage {
    :translating(turn) => [turn.speaker_id]
    :responding(speech) => {
      // The table is read in a `map`, where secrecy.stet's proof can follow it.
      roll = summit.present_ids().map(id => (id, @has_responded(code, speech.turn, id)))
      yet_to_respond(roll, speech.turn)
    }
    :gathering | :over(_) => []
  }
}

fn yet_to_respond(roll: [(Text, Bool)], turn: Turn) -> List<Text> {
  roll.filter(((id, has_responded)) => id != turn.speaker_id and not has_responded).map(it => it.0)
}

// Returns none if no rematch was called, or if it was canceled.
pub fn State.rematch_of(self, code: Str) -> Text? {
  next = try @rematches.get(code)
  if @summits.has(next) { next } else { none }
}

pub const database = saved_state.Database<State>.new()

// Users sign in with an email address that they've shown is theirs. Their session is in a cookie.
pub const store_options: saved_state.Options = saved_state.Options {
  members: members.Options {
    token_transport: :cookie,
    names: :confirmed_emails,
    // So that an admin who leaves can be removed by another. Any admin can then demote or disable
    // the rest, so say that in your README.
    top_role: Role.admin.rank(),
  },
}

pub State is saved_state.Stored {
  keeps_members = true
  keeps_jobs = true
  staff_role = Role.staff.rank()  // The lowest rank for an export that takes `Staff`.

  // This runs after every change, whichever mutation, job or sign-up made it. If a rule is broken,
  // nothing is saved. `stet prove` also shows that no mutation breaks one that has a
  // `proved require`.
  fn rules(before: State, after: State, edit tx: saved_state.Tx) {
    // A new table won't compile until it's listed here. Give it a rule, or write `name: _`.
    State { names, summits, rematches, scripts, vocabularies, responses } = after

    only_own_name = names.all_changes(before.names, (member_id, _, _) => member_id == tx.user_id)
    tx.guard_rule(
      "only staff can set someone else's name",
      only_own_name or tx.role >= Role.staff.rank(),
    )

    by_host = summits.all_changes(before.summits, (_, was, now) => {
      summit_rules.comes_and_goes_by_host(was, now, tx.user_id)
    })

    kept_hosting =
      tx.keeps_rule("a summit is only added or removed by its host, before it begins", by_host)
    proved require kept_hosting

    in_charge = all_edits(
      before,
      after,
      (_, was, now) => summit_rules.host_is_in_charge(was, now, tx.user_id),
    )
    kept_charge = tx.keeps_rule("only the host runs a summit", in_charge)
    proved require kept_charge

    own_rematch = rematches.all_changes(before.rematches, (code, _, _) => {
      before.summits.get(code)?.host_id == tx.user_id
    })

    kept_rematches = tx.keeps_rule("only the host calls a rematch", own_rematch)
    proved require kept_rematches

    own_seat = all_edits(
      before,
      after,
      (_, was, now) => summit_rules.seats_are_personal(was, now, tx.user_id),
    )
    kept_seats = tx.keeps_rule(
      "delegates come and go by their own choice, or are removed by the host",
      own_seat,
    )
    proved require kept_seats

    same_lineup = all_edits(before, after, (_, was, now) => summit_rules.lineup_is_fixed(was, now))
    kept_lineup = tx.keeps_rule("the terms and seats are fixed once a summit begins", same_lineup)
    proved require kept_lineup

    same_deal = scripts.all_old_rows(before.scripts, _ => false)
      and vocabularies.all_old_rows(before.vocabularies, _ => false)
    kept_deal = tx.keeps_rule("what was dealt never changes", same_deal)
    proved require kept_deal

    kept_responses = tx.keeps_rule(
      "a response is never taken back",
      responses.all_old_rows(before.responses, _ => false),
    )
    proved require kept_responses

    own_response = responses.all_changes(before.responses, (key, _, added) => {
      (code, turn_number, delegate_id) = key
      delegate_id == tx.user_id
        and added?.owner == tx.user_id
        and play_rules.may_respond(before.summits.get(code), turn_number, tx.user_id)
    })

    kept_listeners = tx.keeps_rule("the other delegates each respond for themselves", own_response)
    proved require kept_listeners

    own_answer = all_edits(before, after, (_, was, now) => {
      play_rules.speaker_answers_once(was, now, tx.user_id)
    })

    kept_answers = tx.keeps_rule("only the speaker answers, and only once", own_answer)
    proved require kept_answers

    same_history = all_edits(before, after, (_, was, now) => play_rules.history_is_kept(was, now))
    kept_history = tx.keeps_rule("rulings and endings are final", same_history)
    proved require kept_history

    has_waited = all_edits(before, after, (code, was, now) => {
      play_rules.ruling_has_waited(after, code, was, now)
    })

    kept_waiting = tx.keeps_rule("a ruling waits for everyone's response", has_waited)
    proved require kept_waiting

    is_fair = all_edits(
      before,
      after,
      (code, was, now) => play_rules.ruling_is_fair(
        was,
        now,
        word => {
          stored = try scripts.get(code)
          (try stored.read(private_rows.read_as(code))).original_meaning(word)
        },
        (turn_number, id) => {
          stored = try responses.get((code, turn_number, id))
          copy stored.read(private_rows.read_as(id))
        },
      ),
    )
    kept_fairness =
      tx.keeps_rule("a ruling follows from the responses and the word's meaning", is_fair)
    proved require kept_fairness
  }

  fn invariants(before: State, after: State, edit checks: saved_state.Checks) {
    are_distinct = after.summits.all_new_values(
      before.summits,
      summit => summit.delegate_ids(),
      ids => Set.of(ids).size == ids.size,
    )
    checks.guard_rule("nobody has two seats", are_distinct)
  }
}

// Tests each summit that a change has edited, given its code, what it was and what it is now.
fn all_edits(before: State, after: State, rule: fn(Text, Summit, Summit) -> Bool) -> Bool {
  after.summits.all_changes(before.summits, (code, old_summit, new_summit) => {
    (some(was), some(now)) = (old_summit, new_summit) else return true
    rule(code, was, now)
  })
}
