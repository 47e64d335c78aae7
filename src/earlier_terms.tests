// Summits from before there was a term for high stakes. cards.tests, prizes.tests and
// high_stakes.tests each play one that has it off.
import server/rules
import server/saved_state
import server/scenarios { stored_rows }
import server/store
import ../share/terms { Meanings, Rounds, Title }
import ./helpers/samples { first_turn, gathering, sample_meanings }
import ./helpers/upgrades { after_running, start_todays_release }
import ./summit { Delegate, Stage }

data EarlierTerms { title: Title, meanings: Meanings, rounds: Rounds }

data EarlierSummit {
  host_id: Text,
  convened_at: Moment,
  terms: EarlierTerms,
  delegates: List<Delegate>,
  stage: Stage,
}

type EarlierState { summits: store.Table<Text, EarlierSummit> = store.Table() }

EarlierState is store.Tables

EarlierState is saved_state.Stored {
  fn rules(_before: EarlierState, _after: EarlierState, edit _tx: saved_state.Tx) {}
}

fn earlier_release() -> u8 {
  earlier = saved_state.Database<EarlierState>.new()
  stages: List<Stage> = [:gathering, :translating(first_turn), :over(:completed)]
  with saved_state.Store = earlier.open() {
    earlier.change(rules.no_caller(), (db, _) => {
      for i, stage in stages {
        db.summits.insert("S{i}", EarlierSummit {
          host_id: "ann",
          convened_at: Moment.epoch(),
          terms: EarlierTerms { title: "Talks", meanings: sample_meanings, rounds: 2 },
          delegates: gathering(["ann", "bo"]).delegates,
          stage,
        })
      }
    })
  }

  0
}

test "every summit that an earlier release saved has high stakes off" with scenarios {
  after_running(
    () => earlier_release(),
    () => {
      start_todays_release()
      rows = stored_rows("summits")
      expect rows.size == 3 and rows.all(row => row.value.contains(`"is_high_stakes":false`))
    },
  )
}
