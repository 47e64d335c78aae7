// Accept and Challenge appear unasked, where a listener may be about to tap something else.
import test_tabs { BoundingBox, BrowserTab, becomes_true, css }
import server/scenarios { checkpoint, wait }
import ./helpers/players { Game, begin_game }
import ./main { play }

with scenarios, test_tabs

fn open_phone(game: Game, name: Str) -> BrowserTab {
  tab = game.open(name)
  tab.resize(390, 844)
  tab
}

// Returns within 10 ms of when the buttons appear, which `becomes_true` is too coarse for.
fn wait_for_buttons(tab: BrowserTab, answer: Str) {
  for _ in 0..500 {
    if tab.is_visible("Accept") and tab.has_text(css(".speech"), answer) { return }
    wait(10ms)
  }

  panic("the buttons never appeared")
}

// Where a button's middle is within the floor. `click` and `tap` would wait until it's ready.
fn middle_of(tab: BrowserTab, button: Str) -> (F64, F64) {
  (box, floor) = (tab.bounding_box(button), tab.bounding_box(css(".floor")))
  (box.x - floor.x + box.width / 2.0, box.y - floor.y + box.height / 2.0)
}

fn tap_now(tab: BrowserTab, button: Str) {
  (x, y) = middle_of(tab, button)
  tab.finger_down(css(".floor"), x, y)
  tab.finger_up()
}

test "taps in the first second do nothing, then or later, and the next one counts" {
  set_time_limit(2m)
  play(() => {
    game = begin_game(["ann", "bo"], is_high_stakes: true)
    bo = open_phone(game, "bo")
    game.translate("ann", "yak")
    wait_for_buttons(bo, "yak")
    wait(200ms)
    tap_now(bo, "Challenge")
    wait(600ms)
    expect game.verdicts().is_empty()
    expect bo.is_disabled("Accept") and bo.is_disabled("Challenge")
    tap_now(bo, "Accept")
    wait(10s)
    expect game.awaited() == ["bo"] and game.card_holders("bo") == ["ann", "bo"]

    tap_now(bo, "Challenge")
    wait(2s)
    expect game.verdicts() == [:exposed] and game.reputations() == [9, 11]
  })
}

test "someone else's response doesn't start the second again, but the next answer does" {
  set_time_limit(2m)
  play(() => {
    game = begin_game(is_high_stakes: true)
    cy = open_phone(game, "cy")
    game.translate("ann", "yak")
    wait(2s)
    game.respond("bo", :accept)
    expect becomes_true(2s, () => cy.texts(css(".doing")).has("Has responded"))
    wait(200ms)
    tap_now(cy, "Accept")
    wait(2s)
    expect game.verdicts() == [:accepted]

    game.translate("bo", "emu")
    wait_for_buttons(cy, "emu")
    wait(500ms)
    tap_now(cy, "Accept")
    wait(1s)
    expect game.awaited() == ["ann", "cy"]
    tap_now(cy, "Accept")
    wait(2s)
    expect game.awaited() == ["ann"]
  })
}

// ## Any press

type Arrival = while_watching | after_a_reload | in_a_hidden_tab | after_an_outage
type Device = finger | mouse | keyboard

// Returns at the moment that Bo can first see the buttons for the answer on the floor.
fn bring_buttons(game: Game, bo: BrowserTab, arrival: Arrival) {
  if arrival is :in_a_hidden_tab { bo.hide() }
  game.translate("ann", "yak")
  if arrival is not :while_watching {
    wait(if arrival is :in_a_hidden_tab { 20s } else { 2s })
  }

  match arrival {
    :while_watching => {}
    :after_a_reload => bo.reload()
    :in_a_hidden_tab => bo.show()
    :after_an_outage => {
      // He responds on another device, so this screen goes straight from one answer to a later one.
      bo.set_network(:offline)
      for name in game.awaited() { game.respond(name, :accept) }
      game.play_turn("emu")
      game.translate("cy", "gnu")
      bo.set_network(:ok)
    }
  }

  wait_for_buttons(bo, if arrival is :after_an_outage { "gnu" } else { "yak" })
}

fn press(tab: BrowserTab, button: Str, device: Device, held_for: Duration) {
  (x, y) = middle_of(tab, button)
  match device {
    :finger => {
      tab.finger_down(css(".floor"), x, y)
      wait(held_for)
      tab.finger_up()
    }
    :mouse => {
      tab.point_at(css(".floor"), x, y)
      tab.pointer_down()
      wait(held_for)
      tab.pointer_up()
    }
    :keyboard => {
      tab.press_in(css(".floor"), "tab")
      if button == "Challenge" { tab.press("tab") }
      tab.key_down("space")
      wait(held_for)
      tab.key_up("space")
    }
  }
}

// The steps take time too, so it's all measured from when the buttons were seen.
fn wait_until(ms: Int, after: scenarios.Checkpoint) {
  wait(Duration.from_ms(after.at + ms - checkpoint().at))
}

test "a press counts only if it begins after the first second, however it or the buttons came" {
  set_time_limit(5m)
  (arrival, device) = (each(Arrival.all), each(Device.all))
  play(() => {
    game = begin_game(is_high_stakes: true)
    bo = open_phone(game, "bo")
    bring_buttons(game, bo, arrival)
    seen = checkpoint()
    for i, button in ["Challenge", "Accept", "Challenge", "Accept"] {
      wait_until(200 * i, after: seen)
      press(bo, button, device, held_for: 0s)
      expect bo.is_visible(button)
    }

    wait_until(850, after: seen)
    press(bo, "Challenge", device, held_for: 250ms)
    expect game.room("bo").your_response is none

    press(bo, "Challenge", device, held_for: 100ms)
    wait(1s)
    expect game.room("bo").your_response == :challenge
  })
}

test "a finger that rests on the notes through the first second doesn't respond as it lifts" {
  play(() => {
    game = begin_game(is_high_stakes: true)
    bo = open_phone(game, "bo")
    notes = bo.bounding_box(css(".notes"))
    (x, y) = (notes.width * 0.75, 20.0)
    bo.finger_down(css(".notes"), x, y)
    game.translate("ann", "yak")
    wait(1500ms)
    finger = BoundingBox { x: notes.x + x, y: notes.y + y, width: 1.0, height: 1.0 }
    expect bo.is_enabled("Challenge") and bo.bounding_box("Challenge").overlaps(finger)
    bo.finger_up()
    wait(1s)
    expect game.room("bo").your_response is none
  })
}
