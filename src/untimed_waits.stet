// An earlier release didn't save when a wait began. Such a wait is counted from when the server
// first finds it, so that whoever is awaited gets their five minutes, and can then be put out.
import server/rules
import server/saved_state
import ./state { State, database }

const summits_per_change = 100  // since the store limits how much one change can write

pub fn start_timing() {
  for batch in untimed_codes(database.state()).chunks(summits_per_change) {
    database.change(rules.no_caller(), (db, tx) => {
      tx.allow_when_full()  // so that a full server still starts
      for code in batch {
        _ = db.summits.update(code, summit => {
          summit.stage_began_at = summit.stage_began_at else tx.now
        })
      }
    })
  }
}

fn untimed_codes(db: State) -> List<Text> {
  var codes = List<Text>()
  for row in db.summits.all() {
    summit = row.value()
    if summit.stage.turn() is not none and summit.stage_began_at is none { codes.push(row.key()) }
  }

  codes
}
