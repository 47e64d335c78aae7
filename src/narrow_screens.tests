// The buttons at the table, on the narrowest phones.
import test_tabs { BrowserTab, css }
import server/scenarios { wait }
import ./helpers/players { begin_game }
import ./main { play }

with scenarios, test_tabs

// Each name is on one line in the usual wide window, so one that's taller than that has broken.
fn expect_whole(tab: BrowserTab, names: Str, widths: [Int]) {
  one_line = tab.bounding_boxes(css(names)).map(it => it.height)
  for width in widths {
    tab.resize(width, 800)
    for i, name in tab.bounding_boxes(css(names)) {
      expect name.height <= one_line[i] + 1.0 and name.x + name.width <= F64(width)
    }

    expect not tab.overflows_horizontally(css("html, .floor, button, {names}"))
  }
}

test "Accept and Challenge are each on one line, inside their buttons" {
  set_time_limit(2m)
  is_high_stakes = each(true, false)
  play(() => {
    game = begin_game(["ann", "bo"], is_high_stakes: is_high_stakes)
    game.translate("ann", "yak")
    bo = game.open("bo")
    expect bo.texts(css(".responses strong")) == ["Accept", "Challenge"]
    expect_whole(bo, ".responses strong", [320, 344, 360, 390])
  })
}

test "no button's name at the table breaks or spills out, at any width from 320 pixels" {
  set_time_limit(3m)
  widths = List.filled_by(24, i => 320 + 5 * i) + [480, 640, 641, 927, 928]
  name = each("bo", "cy", "ann")
  play(() => {
    // Bo is to answer. Once he has, Cy can only accept, and Ann can put Cy out.
    game = begin_game(is_high_stakes: true)
    game.play_turn("yak", challengers: ["cy"])
    if name != "bo" {
      game.translate("bo", "emu")
      game.respond("ann", :accept)
    }

    wait(5m)
    expect_whole(game.open(name), ".responses strong, button:not(.accept, .challenge)", widths)
  })
}
