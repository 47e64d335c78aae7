// Nobody can mistake an answer for a listed meaning, unless the judge would too.
import test_tabs { css }
import server/scenarios { wait }
import ./helpers/players { begin_game }
import ./main { play }

with scenarios, test_tabs

const false_soup = "s\u{43e}up"  // Its second letter is Cyrillic.

test "a look-alike is marked on the floor, in the phrasebook and in the minutes" {
  set_time_limit(2m)
  play(() => {
    game = begin_game(rounds: 3)
    game.translate("ann", false_soup)
    tabs = [game.open("ann"), game.open("bo"), game.open("cy")]
    for tab in tabs {
      expect tab.texts(css(".speech .unlisted")) == ["not on the list"]
    }

    game.respond("bo", :accept)
    game.respond("cy", :accept)
    wait(2s)
    for tab in tabs {
      expect tab.texts(css(".phrasebook .unlisted")) == ["not on the list"]
      expect tab.texts(css(".minutes .unlisted")) == ["not on the list"]
    }
  })
}

test "when its word comes back, a look-alike is marked in the clue and among the choices" {
  set_time_limit(2m)
  play(() => {
    tab = begin_game(rounds: 3).redealt_until_word_returns(false_soup).open("ann")
    expect tab.texts(css(".clue .unlisted")) == ["not on the list"]
    expect tab.texts(css(".choices .meaning:has(.unlisted)")) == ["{false_soup} not on the list"]
    expect tab.texts(css(".choices .meaning")).has("soup")
  })
}

test "wherever an answer is drawn, it has one mark unless the judge takes it for a listed meaning" {
  set_time_limit(5m)
  (answer, marks) = each(
    ("SOUP", 0),
    ("so\u{200d}up", 0),
    ("s\u{3bf}up", 1),             // one Greek letter
    ("\u{422}\u{415}\u{410}", 1),  // "TEA", wholly in Cyrillic
    ("rnap", 1),                   // "map", in plain letters
    ("wombat", 1),
    ("soup” not on the list", 1),
    (`<span class="unlisted">not on the list</span>`, 1),
  )
  play(() => {
    game = begin_game(["ann", "bo"]).redealt_until_word_returns(answer)
    tab = game.open("ann")
    for place in [".clue", ".choices", ".phrasebook", ".minutes"] {
      expect tab.count(css("{place} .unlisted")) == marks
    }

    game.translate("ann", answer)
    wait(2s)
    expect tab.count(css(".speech .unlisted")) == marks
    game.respond("bo", :challenge)
    wait(2s)
    expect tab.count(css(".latest .unlisted")) == marks

    game.walk_out("bo")
    wait(2s)
    expect tab.is_visible("ann wins") and tab.count(css(".phrasebook .unlisted")) == marks
    expect tab.count(css(".minutes .unlisted")) == 2 * marks
  })
}

test "a new meaning is marked in a delegate's notes and in the reveal, unless it's listed" {
  set_time_limit(2m)
  (answer, shown) = each((false_soup, "now {false_soup} not on the list"), ("SOUP", "now SOUP"))
  play(() => {
    game = begin_game(["ann", "bo"])
      .redealt_until(it => { it.taught_meaning("bo") is some(taught) and taught != "soup" })

    game.play_turn(answer)
    tab = game.open("bo")
    expect tab.texts(css(".notes ins")) == [shown]

    game.walk_out("ann")
    wait(2s)
    expect tab.texts(css(".notes ins")) == [shown] and tab.texts(css(".truth ins")) == [shown]
  })
}
