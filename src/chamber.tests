// What the page shows of a summit that's under way.
import test_tabs { css }
import server/scenarios { becomes_true, wait }
import ./account { joined }
import ./main { play }
import ./players { begin_game }
import ./summits { convened }

with scenarios, test_tabs

test "only the host is offered Begin, once a second delegate has come" {
  play(() => {
    (ann, bo) = (joined("ann"), joined("bo"))
    code = convened(ann)
    (host, guest) = (ann.open_tab("/summits/{code}"), bo.open_tab("/summits/{code}"))
    expect host.is_disabled("Begin the summit")
    guest.click("Take a seat")
    wait(2s)
    expect not guest.is_visible("Begin the summit")
    host.click("Begin the summit")
    expect host.is_visible("You've been handed")
    expect becomes_true(2s, () => guest.is_visible("ann has been handed"))
  })
}

test "three people play a turn, and each screen keeps up" {
  play(() => {
    game = begin_game()
    (ann, bo, cy) = (game.open("ann"), game.open("bo"), game.open("cy"))
    expect bo.texts(css(".slip")) == [game.turn().word] and not bo.is_visible("Declare it")
    expect bo.texts(css(".doing")) == ["Translating…", "Listening", "Listening"]

    ann.type("Your translation", "a unicorn")
    expect ann.is_visible("That isn't on the list, so it will only stand if nobody challenges.")
    ann.click("Declare it")
    wait(2s)
    expect bo.texts(css(".speech")) == ["ann says it means “a unicorn”"]
    expect ann.is_visible("Waiting for bo and cy.") and not ann.is_visible("Challenge")

    bo.click("Challenge")
    wait(2s)
    expect bo.is_visible("You've challenged, in secret. Waiting for cy.")
    expect cy.texts(css(".doing")) == ["Has spoken", "Has responded", "Deciding…"]

    cy.click("Accept")
    wait(2s)
    expect ann.texts(css(".score b")) == ["9", "11", "10"]
    bo.click("goat")
    bo.click("Declare it")
    expect bo.texts(css(".speech")) == ["You say it means “goat”"]
  })
}

test "the round goes up when everyone has spoken" {
  play(() => {
    game = begin_game(["ann", "bo"])
    game.play_turn("hat")
    tab = game.open("ann")
    expect tab.is_visible("Round 1 of 2")
    game.play_turn("tea")
    expect becomes_true(2s, () => tab.is_visible("Round 2 of 2"))
  })
}

test "a challenge counts once, whatever the network does" {
  play(() => {
    game = begin_game(["ann", "bo"])
    game.translate("ann", "a unicorn")
    tab = game.open("bo")
    tab.set_network(each(:lost_request(1), :lost_reply(1), :repeat(5s)))
    tab.click("Challenge")
    wait(45s)
    expect tab.texts(css(".score b")) == ["9", "11"] and not tab.screen().contains("moved on")
  })
}

test "a response that's overtaken by the end of the summit is explained" {
  play(() => {
    game = begin_game(["ann", "bo"])
    game.translate("ann", "a unicorn")
    (ann, bo) = (game.open("ann"), game.open("bo"))
    expect not bo.is_visible("End early")
    bo.set_network(:late_request(3s))
    bo.click("Challenge")
    ann.click("End early")
    ann.click("End it now")
    expect becomes_true(10s, () => bo.is_visible("This summit is over."))
    wait(10s)
    expect game.reputations() == [10, 10]
  })
}

test "a delegate who walks out goes on watching" {
  play(() => {
    tab = begin_game().open("ann")
    tab.click("Walk out")
    tab.click("Yes, walk out")
    expect tab.texts(css(".doing")) == ["Walked out", "Translating…", "Listening"]
    expect not tab.is_visible("Walk out")
  })
}
