import json
import server/private_rows { Private }
import server/scenarios { checkpoint, kill, stored_rows, wait }
import ./deal { Script }
import ./helpers/samples { first_turn, gathering }
import ./helpers/upgrades { LawlessState, after_running, start_todays_release }
import ./summit { Summit }

const summit_count = 101

// Saves summits that are under way, whose waits have no time.
fn earlier_release() -> u8 {
  earlier = saved_state.Database<LawlessState>.new()
  begun = Summit { ..gathering(["ann", "bo"]), stage: :translating(first_turn) }
  with saved_state.Store = earlier.open(state.store_options) {
    earlier.change(rules.no_caller(), (db, _) => {
      for i in 0..summit_count {
        db.summits.insert("S{i}", begun)
        db.scripts.insert("S{i}", Private("S{i}", Script { dictionary: [], turns: [first_turn] }))
      }
    })
  }

  0
}

data Timing { stage_began_at: Int }  // in milliseconds

Timing is json.Json

fn saved_times() -> List<Moment> {
  stored_rows("summits").map(row => Moment.from_ms(json.decode<Timing>(row.value).stage_began_at))
}

test "an earlier release's waits are timed from the first start, and not again" with scenarios {
  after_running(
    () => earlier_release(),
    () => {
      wait(1h)
      arrival = Moment.from_ms(checkpoint().at)
      start_todays_release()
      times = saved_times()
      expect times.size == summit_count and times.all(it => arrival <= it < arrival + 5s)

      wait(3m)
      kill()
      start_todays_release()
      expect saved_times() == times
    },
  )
}
