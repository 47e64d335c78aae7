// Accept and Challenge appear unasked, where a listener may be about to tap something else.
import test_tabs { BrowserTab, becomes_true, css }
import server/scenarios { wait }
import ./main { play }
import ./players { Game, begin_game }

with scenarios, test_tabs

fn open_phone(game: Game, name: Str) -> BrowserTab {
  tab = game.open(name)
  tab.resize(390, 844)
  tab
}

// Returns at the moment that the buttons appear.
fn wait_for_buttons(tab: BrowserTab) { expect becomes_true(2s, () => tab.is_visible("Accept")) }

// Where a button's middle is within the floor. `click` and `tap` would wait until it's ready.
fn middle_of(tab: BrowserTab, button: Str) -> (F64, F64) {
  (box, floor) = (tab.bounding_box(button), tab.bounding_box(css(".floor")))
  (box.x - floor.x + box.width / 2.0, box.y - floor.y + box.height / 2.0)
}

fn tap_now(tab: BrowserTab, button: Str) {
  (x, y) = middle_of(tab, button)
  tab.finger_down(css(".floor"), x, y)
  tab.finger_up()
}

test "taps in the first second do nothing, then or later, and the next one counts" {
  set_time_limit(2m)
  play(() => {
    game = begin_game(["ann", "bo"], is_high_stakes: true)
    bo = open_phone(game, "bo")
    game.translate("ann", "yak")
    wait_for_buttons(bo)
    wait(200ms)
    tap_now(bo, "Challenge")
    wait(600ms)
    expect game.verdicts().is_empty()
    expect bo.is_disabled("Accept") and bo.is_disabled("Challenge")
    tap_now(bo, "Accept")
    wait(10s)
    expect game.awaited() == ["bo"] and game.card_holders("bo") == ["ann", "bo"]

    tap_now(bo, "Challenge")
    wait(2s)
    expect game.verdicts() == [:exposed] and game.reputations() == [9, 11]
  })
}

test "someone else's response doesn't start the second again, but the next answer does" {
  set_time_limit(2m)
  play(() => {
    game = begin_game(is_high_stakes: true)
    cy = open_phone(game, "cy")
    game.translate("ann", "yak")
    wait(2s)
    game.respond("bo", :accept)
    expect becomes_true(2s, () => cy.texts(css(".doing")).has("Has responded"))
    wait(200ms)
    tap_now(cy, "Accept")
    wait(2s)
    expect game.verdicts() == [:accepted]

    game.translate("bo", "emu")
    wait_for_buttons(cy)
    wait(500ms)
    tap_now(cy, "Accept")
    wait(1s)
    expect game.awaited() == ["ann", "cy"]
    tap_now(cy, "Accept")
    wait(2s)
    expect game.awaited() == ["ann"]
  })
}
