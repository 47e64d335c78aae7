import json
import server/private_rows { Private }
import server/scenarios {
  anonymous, checkpoint, kill, run_command, start, stored_rows, wait, wait_for,
}
import server/store
import ./deal { Script }
import ./helpers/samples { first_turn, gathering }
import ./main
import ./summit { Summit }

// This has no rules, so it can save a wait with no time, as the earlier release did.
type EarlierState {
  summits: store.Table<Text, Summit> = store.Table(),
  scripts: store.Table<Text, Private<Script>> = store.Table(),
}

EarlierState is store.Tables

EarlierState is saved_state.Stored {
  fn rules(_before: EarlierState, _after: EarlierState, edit _tx: saved_state.Tx) {}
}

const summit_count = 101

fn earlier_release() -> u8 {
  earlier = saved_state.Database<EarlierState>.new()
  begun = Summit { ..gathering(["ann", "bo"]), stage: :translating(first_turn) }
  with saved_state.Store = earlier.open() {
    earlier.change(rules.no_caller(), (db, _) => {
      for i in 0..summit_count {
        db.summits.insert("S{i}", begun)
        db.scripts.insert("S{i}", Private("S{i}", Script { dictionary: [], turns: [first_turn] }))
      }
    })
  }

  0
}

data Timing { stage_began_at: Int }  // in milliseconds

Timing is json.Json

// What has been saved by the time that the server answers its first request.
fn saved_times() -> List<Moment> {
  wait_for(5s, () => anonymous().get("/healthz").end is :status(200))
  stored_rows("summits").map(row => Moment.from_ms(json.decode<Timing>(row.value).stage_began_at))
}

test "an earlier release's waits are timed from the first start, and not again" with scenarios {
  scenarios.run(main.main, autostart: false, other_programs: _ => earlier_release(), () => {
    expect run_command("", program: "earlier").exit_code == 0
    wait(1h)
    arrival = Moment.from_ms(checkpoint().at)
    start([])
    times = saved_times()
    expect times.size == summit_count and times.all(it => arrival <= it < arrival + 5s)

    wait(3m)
    kill()
    start([])
    expect saved_times() == times
  })
}
