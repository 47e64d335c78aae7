// The term that turns on challenge cards and prizes, and how the page shows it and the prizes.
import calls { Edit }
import test_tabs { css }
import server/scenarios { kill, start, wait }
import ./floor
import ./helpers/hosting { room_of }
import ./helpers/players { begin_game, begin_watched_game }
import ./helpers/samples { sample_terms }
import ./helpers/users { joined }
import ./lobby
import ./main { play }
import ./rematch

with scenarios, test_tabs

test "high stakes starts on in the form for a new summit, and the host can turn it off" {
  (is_clicked, shown) = each((false, "High stakes on"), (true, "High stakes off"))
  play(() => {
    tab = joined("ann").open_tab("/convene")
    expect tab.is_checked("High stakes")
    tab.type("Title", "Talks")
    tab.click("At home")
    if is_clicked { tab.click("High stakes") }
    tab.click("Convene")
    expect tab.texts(css(".stakes")) == [shown]
  })
}

test "a rematch copies high stakes, which can be turned on in the lobby but not after" {
  set_time_limit(2m)
  play(() => {
    game = begin_game(["ann", "bo"])
    expect game.open("bo").texts(css(".stakes")) == ["High stakes off"]
    game.walk_out("bo")

    (ann, bo) = (game.client("ann"), game.client("bo"))
    code = ann.send(Server.rematch.call(game.code))
    bo.send(Server.lobby.take_seat(code))
    (host, guest) = (ann.open_tab("/summits/{code}"), bo.open_tab("/summits/{code}"))
    expect guest.texts(css(".stakes")) == ["High stakes off"]
    host.click("Change")
    expect not host.is_checked("High stakes")
    host.click("High stakes")
    host.click("Save")
    wait(2s)
    expect guest.texts(css(".stakes")) == ["High stakes on"]

    host.click("Begin the summit")
    wait(2s)
    expect guest.is_visible("Round 1 of 2") and guest.texts(css(".stakes")) == ["High stakes on"]
    turning_off = Edit.of(sample_terms(is_high_stakes: true), sample_terms())
    expect ann.send(Server.lobby.change_terms(code, turning_off)) fails e
      and e.message == "This summit has already begun."

    ann.send(Server.floor.adjourn(code))
    expect room_of(ann, ann.send(Server.rematch.call(code))).terms.is_high_stakes
  })
}

test "How to play explains both rules" {
  play(() => {
    tab = begin_game(is_high_stakes: true).open("bo")
    tab.click("How to play")
    expect tab.texts(css("dialog ul h3"))
      == ["High stakes: challenges are scarce", "High stakes: inventions pay"]
  })
}

// ## Prizes

test "the standings add each prize to play, and the reveal names who was paid" {
  set_time_limit(2m)
  is_high_stakes = each(true, false)
  play(() => {
    game = begin_game(rounds: 1, is_high_stakes: is_high_stakes).redealt_until(it => {
      it.play_turn("wombat")
      it.play_turn("yak", challengers: ["cy"])
      spoken = it.room("cy").rulings.map(ruling => ruling.turn.word)
      it.taught_meaning("cy") is not none and not spoken.has(it.turn().word)
    })

    tab = game.open("bo")
    expect tab.texts(css(".score b")) == ["10", "9", "11"]
    game.play_turn(game.taught_meaning("cy") else "")
    wait(2s)
    expect tab.texts(css(".truth ins")) == ["now wombat not on the list"]
    if is_high_stakes {
      expect tab.texts(css(".finale h2")) == ["ann wins"]
      expect tab.texts(css(".standings strong")) == ["ann", "cy", "bo"]
      expect tab.texts(css(".standings b")) == ["12", "11", "9"]
      expect tab.texts(css(".standings small")) == [
        "10 from play, and 2 for 1 invention · 0 bluffs caught",
        "11 from play, and no inventions · 1 bluff caught",
        "9 from play, and no inventions · 0 bluffs caught",
      ]
      expect tab.texts(css(".truth ins + .payee")) == ["invented by ann"]
    } else {
      expect tab.texts(css(".finale h2")) == ["cy wins"]
      expect tab.texts(css(".standings b")) == ["11", "10", "9"]
    }

    expect tab.count(css(".payee")) == if is_high_stakes { 1 } else { 0 }
    expect game.client("ann").open_tab("/").is_visible("You won") == is_high_stakes
  })
}

test "the standings say in words that someone was paid for no inventions" {
  set_time_limit(2m)
  play(() => {
    game = begin_watched_game(is_high_stakes: true)
    game.play_turn("wombat")
    game.client("hal").send(Server.floor.adjourn(game.code))
    expect game.open("hal").texts(css(".standings small")) == [
      "10 from play, and 2 for 1 invention · 0 bluffs caught",
      "10 from play, and no inventions · 0 bluffs caught",
      "10 from play, and no inventions · 0 bluffs caught",
    ]
  })
}

test "a meaning that's invented and then restored is two inventions, but none at high stakes" {
  set_time_limit(2m)
  (is_high_stakes, standing) = each(
    (false, "2 inventions · 1 bluff caught"),
    (true, "11 from play, and no inventions · 1 bluff caught"),
  )
  play(() => {
    game = begin_game(["ann", "bo"], is_high_stakes: is_high_stakes).redealt_until(it => {
      first_word = it.turn().word
      if it.taught_meaning("ann") is none { return false }
      it.play_turn("wombat")
      it.play_turn("yak", challengers: ["ann"])
      it.turn().word == first_word
    })

    game.play_turn(game.taught_meaning("ann") else "")
    game.client("ann").send(Server.floor.adjourn(game.code))
    tab = game.open("bo")
    expect tab.texts(css(".standings strong")) == ["ann", "bo"]
    expect tab.texts(css(".standings b")) == ["11", "9"]
    expect tab.texts(css(".standings small"))[0] == standing
  })
}

test "someone who walks out is paid, once, but doesn't win" {
  set_time_limit(2m)
  play(() => {
    game = begin_game(["ann", "bo"], rounds: 3, is_high_stakes: true)
    game.play_turn("wombat")
    game.walk_out("ann")
    for _ in 0..2 {
      tab = game.open("bo")
      expect tab.texts(css(".finale h2")) == ["bo wins"]
      expect tab.texts(css(".standings strong")) == ["bo", "ann"]
      expect tab.texts(css(".standings b")) == ["10", "12"]
      tab.close()
      kill()
      start([])
    }
  })
}

test "a host who ends the summit is told that inventions count, and can't win by theirs" {
  set_time_limit(2m)
  play(() => {
    game = begin_game(rounds: 3, is_high_stakes: true)
    game.play_turn("wombat")
    game.play_turn("yak", challengers: ["cy"])
    tab = game.open("ann")
    tab.click("End early")
    expect tab.screen().contains("inventions are paid, and the best total wins")
    tab.click("End it now")
    expect tab.texts(css(".finale h2")) == ["Nobody wins"]
    expect tab.texts(css(".standings b")) == ["12", "11", "9"]
  })
}
