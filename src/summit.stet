// One game, as all of its members may see it. Its secrets are in other tables.
import calls
import ../share/nations { Nation }
import ../share/terms { Terms, max_delegates }
import ./cards
import ./language { Entry }
import ./prizes
import ./reputation
import ./rulings { Ruling, Speech, Turn }

// A delegate leaves by walking out, or by being put out.
pub data Delegate { id: Text, nation: Nation, has_left: Bool = false, was_put_out: Bool = false }
  where has_left or not was_put_out

// A summit is adjourned if its host ends it early, and deserted if too few delegates are left.
pub type Ending = completed | adjourned | deserted

pub type Stage = gathering | translating(Turn) | responding(Speech) | over(Ending)

pub fn Stage.turn(self) -> Turn? {
  match self {
    :translating(turn) => turn
    :responding(speech) => speech.turn
    :gathering | :over(_) => none
  }
}

pub data Summit {
  host_id: Text,
  convened_at: Moment,
  terms: Terms,
  delegates: List<Delegate>,  // in the order that they speak
  stage: Stage = :gathering,
  rulings: List<Ruling> = [],
  removed_ids: List<Text> = [],  // those whose seats the host has taken away

  // When it reached this stage, and so began to wait for whoever is to move. It's none in the
  // lobby, and in a row from before waits were timed (untimed_waits.stet).
  stage_began_at: Moment? = none,
}

pub fn Summit.new(host_id: Str, take terms: Terms, now: Moment) -> Summit {
  Summit { host_id, convened_at: now, terms, delegates: [Delegate { id: host_id, nation: :vesk }] }
}

pub fn Summit.is_seated(self, user_id: Str) -> Bool {
  @delegates.any(delegate => delegate.id == user_id)
}

pub fn Summit.has_member(self, user_id: Str) -> Bool { @host_id == user_id or @is_seated(user_id) }

pub fn Summit.delegate_ids(self) -> List<Text> { @delegates.map(delegate => delegate.id) }

// The delegates who are still at the table.
pub fn Summit.present_ids(self) -> List<Text> {
  claim every delegate in @delegates { delegate.has_left or result.has(delegate.id) }
  claim every id in result { @delegates.any(it => it.id == id and not it.has_left) }
  claim result.size == @delegates.count(it => not it.has_left)

  @delegates.filter(delegate => not delegate.has_left).map(delegate => delegate.id)
}

// ## Winning
// `originals` has the original meanings, which decide what inventions earn. The code is given just
// those of the words that were ruled on, and claims use the script's whole dictionary.
// `access.original_meanings` proves that the two come to the same.

pub spec fn Summit.total(self, originals: [Entry], id: Str) -> Int {
  reputation.score(@rulings, id) + prizes.earned(self, originals, id)
}

// Of those still at the table when it's over, the best total wins, unless it belongs to a host who
// ended the summit early.
pub spec fn Summit.is_won_by(self, originals: [Entry], id: Str) -> Bool {
  @stage is :over(ending)
    and not (ending is :adjourned and id == @host_id)
    and (any it in @delegates { it.id == id and not it.has_left })
    and every rival in @delegates {
      rival.has_left or @total(originals, rival.id) <= @total(originals, id)
    }
}

pub fn Summit.winner_ids(self, originals: [Entry]) -> List<Text> {
  claim every id: Text { result.has(id) == @is_won_by(originals, id) }

  :over(ending) = @stage else return []
  leader_ids = reputation.leaders(@rulings, prizes.payee_ids(self, originals), @present_ids())
  if ending is :adjourned { leader_ids.filter(id => id != @host_id) } else { leader_ids }
}

// The final screen and the list of summits both claim to go by `is_won_by`, so these cover them.
pub proof fn no_win_is_stolen(summit: Summit, originals: [Entry], id: Text) {
  spec had_it_run_out = Summit { ..summit, stage: :over(:completed) }

  // Ending a summit early costs its host the win, and makes no difference to anyone else.
  claim if summit.stage is :over(:adjourned) {
    summit.is_won_by(originals, id)
      == (id != summit.host_id and had_it_run_out.is_won_by(originals, id))
  }

  claim every rival_id in summit.present_ids() {
    if summit.total(originals, id) < summit.total(originals, rival_id) {
      not summit.is_won_by(originals, id)
    }
  }
}

// ## Seating

const already_begun = "This summit has already begun."

pub fn Summit.check_gathering(self) {
  if @stage is not :gathering { fail calls.invalid(already_begun) }
}

pub fn Summit.obstacle_to_seating(self, user_id: Str) -> Text? {
  if @removed_ids.has(user_id) { return "The host has taken your seat away." }
  if @stage is not :gathering { return already_begun }
  if @delegates.size >= max_delegates { "Every seat has been taken." } else { none }
}

pub fn Summit.seat(edit self, user_id: Str) {
  if @is_seated(user_id) { return }
  if @obstacle_to_seating(user_id) is some(obstacle) { fail calls.invalid(obstacle) }

  nation = Nation.all.first_where(free => @delegates.all(delegate => delegate.nation != free))
    else panic("there's a nation for every seat")
  @delegates.push(Delegate { id: user_id, nation })
}

// They can sit down again.
pub fn Summit.vacate_seat(edit self, user_id: Str) {
  @check_gathering()
  @delegates.retain(delegate => delegate.id != user_id)
}

// They can't sit down again, unless they're the host or had already given up their seat.
pub fn Summit.remove_and_bar(edit self, id: Str) {
  is_final = @is_seated(id) and id != @host_id
  @vacate_seat(id)
  if is_final { @removed_ids.push(id) }
}

// ## Play

pub fn Summit.move_to(edit self, take stage: Stage, now: Moment) {
  if stage == @stage { return }
  @stage = stage
  @stage_began_at = now
}

pub fn Summit.current_turn(self) -> Turn {
  if @stage is :gathering { fail calls.invalid("This summit hasn't begun yet.") }
  @stage.turn() else fail calls.invalid("This summit is over.")
}

// Refuses a call that comes before the summit has begun, or once it's over.
fn Summit.check_under_way(self) { _ = @current_turn() }

// Returns the turn that's on the floor, and refuses a call that's meant for any other.
pub fn Summit.open_turn(self, number: Int) -> Turn {
  turn = @current_turn()
  if turn.number != number {
    fail calls.invalid("The summit has moved on to another turn.")
  }

  turn
}

// A challenge that's yet to be ruled on is a secret, so it doesn't count here.
pub fn Summit.holds_card(self, id: Str) -> Bool {
  claim result
    == (@terms.is_high_stakes
      and @stage.turn() is some(open)
      and (any it in @delegates { it.id == id and not it.has_left })
      and (open.speaker_id == id or not cards.is_spent(@rulings, id)))

  turn = @stage.turn() else return false
  if not @terms.is_high_stakes or not @present_ids().has(id) { return false }
  id == turn.speaker_id or not cards.is_spent(@rulings, id)
}

pub fn Summit.walk_out(edit self, user_id: Str) {
  claim @delegate_ids() == (old self).delegate_ids()

  @check_under_way()
  seat = @delegates.find_where(delegate => delegate.id == user_id) else return
  @delegates[seat].has_left = true
}

// From then on, whoever is still awaited can be put out.
pub fn Summit.deadline(self) -> Moment? { (try @stage_began_at) + 5m }

pub fn Summit.put_out(edit self, id: Str) {
  claim @delegate_ids() == (old self).delegate_ids()

  seat = @delegates.find_where(delegate => delegate.id == id and not delegate.has_left)
    else panic("whoever is awaited is still at the table")
  @delegates[seat].has_left = true
  @delegates[seat].was_put_out = true
}

pub fn Summit.adjourn(edit self, now: Moment) {
  @check_under_way()
  @move_to(:over(:adjourned), now)
}
