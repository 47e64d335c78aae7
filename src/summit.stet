// One game, as all of its members may see it. Its secrets are in other tables.
import ../share/nations { Nation }
import ../share/terms { Terms }

pub data Delegate { id: Text, nation: Nation }

pub data Summit {
  host_id: Text,
  convened_at: Moment,
  terms: Terms,
  delegates: List<Delegate>,  // in the order that they speak
}

pub fn Summit.new(host_id: Str, take terms: Terms, now: Moment) -> Summit {
  Summit { host_id, convened_at: now, terms, delegates: [Delegate { id: host_id, nation: :vesk }] }
}

pub fn Summit.is_seated(self, user_id: Str) -> Bool {
  @delegates.any(delegate => delegate.id == user_id)
}
