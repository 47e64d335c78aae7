// One game, as all of its members may see it. Its secrets are in other tables.
import calls
import ../share/nations { Nation }
import ../share/terms { Terms, max_delegates }

pub data Delegate { id: Text, nation: Nation }

pub data Summit {
  host_id: Text,
  convened_at: Moment,
  terms: Terms,
  delegates: List<Delegate>,  // in the order that they speak
}

pub fn Summit.new(host_id: Str, take terms: Terms, now: Moment) -> Summit {
  Summit { host_id, convened_at: now, terms, delegates: [Delegate { id: host_id, nation: :vesk }] }
}

pub fn Summit.is_seated(self, user_id: Str) -> Bool {
  @delegates.any(delegate => delegate.id == user_id)
}

pub fn Summit.has_member(self, user_id: Str) -> Bool { @host_id == user_id or @is_seated(user_id) }

// ## Seating

pub fn Summit.obstacle_to_seating(self) -> Text? {
  if @delegates.size >= max_delegates { "Every seat has been taken." } else { none }
}

pub fn Summit.seat(edit self, user_id: Str) {
  if @is_seated(user_id) { return }
  if @obstacle_to_seating() is some(obstacle) { fail calls.invalid(obstacle) }

  nation = Nation.all.first_where(free => @delegates.all(delegate => delegate.nation != free))
    else panic("there's a nation for every seat")
  @delegates.push(Delegate { id: user_id, nation })
}

pub fn Summit.unseat(edit self, user_id: Str) {
  @delegates.retain(delegate => delegate.id != user_id)
}
