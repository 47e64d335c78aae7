// Starts today's server on data that an earlier release saved.
import server/private_rows { Private }
import server/saved_state
import server/scenarios { anonymous, run_command, start, wait_for }
import server/store
import ../deal { Script, Vocabulary }
import ../main
import ../state { UserName }
import ../summit { Summit }

// This has today's rows but no rules, so it can save what today's server wouldn't.
pub data LawlessState {
  names: store.Table<Text, UserName> = store.Table(),
  summits: store.Table<Text, Summit> = store.Table(),
  scripts: store.Table<Text, Private<Script>> = store.Table(),
  vocabularies: store.Table<(Text, Text), Private<Vocabulary>> = store.Table(),
}

pub LawlessState is store.Tables

pub LawlessState is saved_state.Stored {
  keeps_members = true

  fn rules(_before: LawlessState, _after: LawlessState, edit _tx: saved_state.Tx) {}
}

// Runs `earlier_release` as a program of its own, and then the scene, with no server started yet.
pub fn after_running(earlier_release: concurrent fn() -> u8, scene: fn()) {
  scenarios.run(main.main, autostart: false, other_programs: _ => earlier_release(), () => {
    expect run_command("", program: "earlier").exit_code == 0
    scene()
  })
}

// Returns once the server has answered its first request.
pub fn start_todays_release() {
  start([])
  wait_for(5s, () => anonymous().get("/healthz").end is :status(200))
}
