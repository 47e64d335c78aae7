// The term that turns on challenge cards and prizes.
import calls { Edit }
import test_tabs { css }
import server/scenarios { wait }
import ./account { joined }
import ./floor
import ./lobby { room_of }
import ./main { play }
import ./players { begin_game }
import ./rematch
import ./summits { sample_terms }

with scenarios, test_tabs

test "high stakes starts on in the form for a new summit, and the host can turn it off" {
  (is_clicked, shown) = each((false, "High stakes on"), (true, "High stakes off"))
  play(() => {
    tab = joined("ann").open_tab("/convene")
    expect tab.is_checked("High stakes")
    tab.type("Title", "Talks")
    tab.click("At home")
    if is_clicked { tab.click("High stakes") }
    tab.click("Convene")
    expect tab.texts(css(".stakes")) == [shown]
  })
}

test "a rematch copies high stakes, which can be turned on in the lobby but not after" {
  set_time_limit(2m)
  play(() => {
    game = begin_game(["ann", "bo"])
    expect game.open("bo").texts(css(".stakes")) == ["High stakes off"]
    game.walk_out("bo")

    (ann, bo) = (game.client("ann"), game.client("bo"))
    code = ann.send(Server.rematch.call(game.code))
    bo.send(Server.lobby.take_seat(code))
    (host, guest) = (ann.open_tab("/summits/{code}"), bo.open_tab("/summits/{code}"))
    expect guest.texts(css(".stakes")) == ["High stakes off"]
    host.click("Change")
    expect not host.is_checked("High stakes")
    host.click("High stakes")
    host.click("Save")
    wait(2s)
    expect guest.texts(css(".stakes")) == ["High stakes on"]

    host.click("Begin the summit")
    wait(2s)
    expect guest.is_visible("Round 1 of 2") and guest.texts(css(".stakes")) == ["High stakes on"]
    turning_off = Edit.of(sample_terms(is_high_stakes: true), sample_terms())
    expect ann.send(Server.lobby.change_terms(code, turning_off)) fails e
      and e.message == "This summit has already begun."

    ann.send(Server.floor.adjourn(code))
    expect room_of(ann, ann.send(Server.rematch.call(code))).terms.is_high_stakes
  })
}
