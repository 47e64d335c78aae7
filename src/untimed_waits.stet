// An earlier release didn't save when a wait began. Such a wait is counted from when the server
// first finds it, so that whoever is awaited gets their five minutes, and can then be put out.
import server/rules
import server/saved_state
import ./state { State, database }
import ./summit { Summit }

// Each summit has a change of its own, since the store limits how much one can write.
pub fn start_timing() {
  for code in untimed_codes(database.state()) {
    database.change(rules.no_caller(), (db, tx) => {
      tx.allow_when_full()  // so that a full server still starts
      if db.summits.get(code) is some(summit) and is_untimed(summit) {
        db.summits.put(code, Summit { ..summit, stage_began_at: tx.now })
      }
    })
  }
}

fn untimed_codes(db: State) -> List<Text> {
  var codes = List<Text>()
  for row in db.summits.all() {
    if is_untimed(row.value()) { codes.push(row.key()) }
  }

  codes
}

fn is_untimed(summit: Summit) -> Bool {
  summit.stage.turn() is not none and summit.stage_began_at is none
}
