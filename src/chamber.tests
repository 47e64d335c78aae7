// What the page shows of a summit that's under way.
import test_tabs { css }
import server/scenarios { becomes_true, wait }
import ./floor
import ./helpers/hosting { convened, lineup_of }
import ./helpers/players { begin_game, begin_with, game_with_overruled_word }
import ./helpers/samples { sample_terms }
import ./helpers/users { joined }
import ./lobby
import ./main { play }

with scenarios, test_tabs

test "only the host is offered Begin, once a second delegate has come" {
  play(() => {
    (ann, bo) = (joined("ann"), joined("bo"))
    code = convened(ann)
    (host, guest) = (ann.open_tab("/summits/{code}"), bo.open_tab("/summits/{code}"))
    expect host.is_disabled("Begin the summit")
    guest.click("Take a seat")
    wait(2s)
    expect not guest.is_visible("Begin the summit")
    host.click("Begin the summit")
    expect host.is_visible("You've been handed")
    expect becomes_true(2s, () => guest.is_visible("ann has been handed"))
  })
}

test "three people play a turn, and each screen keeps up" {
  play(() => {
    game = begin_game()
    (ann, bo, cy) = (game.open("ann"), game.open("bo"), game.open("cy"))
    expect bo.texts(css(".slip")) == [game.turn().word] and not bo.is_visible("Declare it")
    expect bo.texts(css(".doing")) == ["Translating…", "Listening", "Listening"]

    ann.type("Your translation", "a unicorn")
    expect ann.is_visible("That isn't on the list, so it will only stand if nobody challenges.")
    ann.click("Declare it")
    wait(2s)
    expect bo.texts(css(".speech")) == ["ann says it means “a unicorn” not on the list"]
    expect ann.is_visible("Waiting for bo and cy.") and not ann.is_visible("Challenge")

    bo.click("Challenge")
    wait(2s)
    expect bo.is_visible("You've challenged, in secret. Waiting for cy.")
    expect cy.texts(css(".doing")) == ["Has spoken", "Has responded", "Deciding…"]

    cy.click("Accept")
    wait(2s)
    expect ann.texts(css(".score b")) == ["9", "11", "10"]
    bo.click(css(".choices .meaning", text: "goat"))
    bo.click("Declare it")
    expect bo.texts(css(".speech")) == ["You say it means “goat”"]
  })
}

test "a delegate sees which seat is theirs, the whole list, and that they've accepted" {
  play(() => {
    game = begin_game()
    game.translate("ann", "hat")
    tab = game.open("bo")
    expect tab.texts(css(".placards .name:has(small) strong")) == ["bo"]
    tab.click("The 8 meanings on the list")
    expect tab.texts(css(".tags .meaning"))
      == ["soup", "hat", "rain", "goat", "key", "bed", "tea", "map"]
    tab.click("Accept")
    expect tab.is_visible("You've accepted, in secret. Waiting for cy.")
  })
}

test "two delegates with one name each respond for themselves, and have their own placards" {
  play(() => {
    var clients = Map<Text, scenarios.TestClient>()
    clients["ann"] = joined("ann")
    for name in ["sam1", "sam2"] { clients[name] = joined(name, typed_name: "Sam") }
    game = begin_with(clients, sample_terms(is_high_stakes: true), is_host_seated: true)
    game.translate("ann", "yak")
    game.respond("sam1", :accept)
    game.respond("sam2", :challenge)

    tab = game.open("ann")
    expect tab.texts(css(".placards .name strong")) == ["ann", "Sam", "Sam"]
    expect tab.texts(css(".score b")) == ["9", "10", "11"]
  })
}

test "the round goes up when everyone has spoken" {
  play(() => {
    game = begin_game(["ann", "bo"])
    game.play_turn("hat")
    tab = game.open("ann")
    expect tab.is_visible("Round 1 of 2")
    game.play_turn("tea")
    expect becomes_true(2s, () => tab.is_visible("Round 2 of 2"))
  })
}

test "an answer of 61 characters is refused, and the speaker can then give one of 60" {
  play(() => {
    tab = begin_game(is_high_stakes: true).open("ann")
    tab.type("Your translation", "é".repeat(61))
    tab.click("Declare it")
    expect tab.is_visible("Enter a meaning of up to 60 characters.")

    longest = "é".repeat(60)
    tab.type("Your translation", longest)
    tab.click("Declare it")
    expect tab.texts(css(".speech strong")) == ["“{longest}”"]
  })
}

test "a hidden tab's title says when it's the user's move" {
  play(() => {
    game = begin_game(["ann", "bo"])
    tab = game.open("bo")
    expect tab.title() == "Talks"
    tab.hide()
    game.translate("ann", "hat")
    wait(20s)
    expect tab.title() == "Your move · Talks"
  })
}

test "a tab that was hidden in the lobby says so too" {
  play(() => {
    (ann, bo) = (joined("ann"), joined("bo"))
    code = convened(ann)
    tab = bo.open_tab("/summits/{code}")
    tab.click("Take a seat")
    tab.hide()
    wait(1m)
    ann.send(Server.lobby.begin(code, lineup_of(ann, code)))
    ann.send(Server.floor.translate(code, 0, "hat"))
    wait(20s)
    expect tab.title() == "Your move · Talks"
  })
}

test "whenever a tab is hidden, its title keeps up with whose move it is" {
  hidden_at = each(0..5)
  play(() => {
    (ann, bo) = (joined("ann"), joined("bo"))
    code = convened(ann)
    bo.send(Server.lobby.take_seat(code))
    tab = bo.open_tab("/summits/{code}")
    moves = [
      (ann.new_call(Server.lobby.begin(code, lineup_of(ann, code))), "Talks"),
      (ann.new_call(Server.floor.translate(code, 0, "hat")), "Your move · Talks"),
      (bo.new_call(Server.floor.respond(code, 0, :challenge)), "Your move · Talks"),
      (bo.new_call(Server.floor.translate(code, 1, "hat")), "Talks"),
      (ann.new_call(Server.floor.respond(code, 1, :challenge)), "Talks"),
      (ann.new_call(Server.floor.translate(code, 2, "hat")), "Your move · Talks"),
    ]

    for i, (move, title) in moves {
      if i == hidden_at { tab.hide() }
      wait(1m)
      expect move.send().status() == 200
      wait(20s)
      expect tab.title() == title
    }
  })
}

test "a challenge counts once, whatever the network does" {
  play(() => {
    game = begin_game(["ann", "bo"])
    game.translate("ann", "a unicorn")
    tab = game.open("bo")
    tab.set_network(each(:lost_request(1), :lost_reply(1), :repeat(5s)))
    tab.click("Challenge")
    wait(45s)
    expect tab.texts(css(".score b")) == ["9", "11"] and not tab.screen().contains("moved on")
  })
}

test "a response that's overtaken by the end of the summit is explained" {
  play(() => {
    game = begin_game(["ann", "bo"])
    game.translate("ann", "a unicorn")
    (ann, bo) = (game.open("ann"), game.open("bo"))
    expect not bo.is_visible("End early")
    bo.set_network(:late_request(3s))
    bo.click("Challenge")
    ann.click("End early")
    ann.click("End it now")
    expect becomes_true(10s, () => bo.is_visible("This summit is over."))
    wait(10s)
    expect game.reputations() == [10, 10]
  })
}

test "a delegate who walks out goes on watching" {
  play(() => {
    tab = begin_game().open("ann")
    tab.click("Walk out")
    tab.click("Yes, walk out")
    expect tab.texts(css(".doing")) == ["Walked out", "Translating…", "Listening"]
    expect not tab.is_visible("Walk out")
  })
}

// ## Papers

test "each delegate's page lists their own notes" {
  play(() => {
    game = begin_game(["ann", "bo"])
    for name in ["ann", "bo"] {
      (tab, notes) = (game.open(name), game.room(name).your_notes)
      expect tab.texts(css(".notes dt")) == notes.map(note => note.word)
      expect tab.texts(css(".notes dd")) == notes.map(note => note.taught)
    }
  })
}

test "an accepted bluff enters the phrasebook, and strikes out what another delegate was taught" {
  play(() => {
    game = begin_game(["ann", "bo"]).redealt_until(it => {
      it.taught_meaning("ann") is none and it.taught_meaning("bo") is not none
    })

    (word, taught, bo) = (game.turn().word, game.taught_meaning("bo") else "", game.open("bo"))
    expect game.open("ann").texts(css(".clue")) == ["You weren't taught this word."]
    expect bo.texts(css(".clue")) == ["Your notes say “{taught}”."]

    game.play_turn("a unicorn")
    wait(2s)
    expect bo.texts(css(".phrasebook td:not(:empty)"))
      == [word, "a unicorn not on the list according to ann"]
    expect bo.texts(css(".notes del")) == [taught]
    expect bo.texts(css(".notes ins")) == ["now a unicorn not on the list"]
  })
}

test "an entry is according to whoever first gave its meaning, and not whoever repeats it" {
  set_time_limit(2m)
  (answer, author) = each(("WOMBAT", "bo"), ("emu", "ann"))
  play(() => {
    game = begin_game(["ann", "bo"]).redealt_until(it => {
      it.play_turn("hat", challengers: ["bo"])
      word = it.turn().word
      it.play_turn("wombat")
      it.turn().word == word
    })

    game.play_turn(answer)
    expect game.open("bo").texts(css(".phrasebook td:has(.author)"))
      == ["{answer} not on the list according to {author}"]
  })
}

test "when an overruled word comes back, its speaker is told, and offered the new meaning" {
  play(() => {
    tab = game_with_overruled_word().open("ann")
    expect tab.texts(css(".clue"))
      == ["The phrasebook says “a unicorn”, which overrules your notes. not on the list"]
    tab.click(css(".choices .meaning", text: "a unicorn not on the list"))
    expect tab.value("Your translation") == "a unicorn"
      and not tab.screen().contains("isn't on the list")
  })
}

test "a speaker is sent to the minutes only for a word that's in them" {
  is_repeat = each(true, false)
  play(() => {
    game = begin_game(["ann", "bo"]).redealt_until(it => {
      it.play_turn("a unicorn", challengers: ["bo"])
      it.play_turn("a dragon", challengers: ["ann"])
      spoken = it.room("ann").rulings.map(ruling => ruling.turn.word)
      it.taught_meaning("ann") is none and spoken.has(it.turn().word) == is_repeat
    })

    ending = if is_repeat { ", but it's in the minutes." } else { "." }
    expect game.open("ann").texts(css(".clue")) == ["You weren't taught this word{ending}"]
  })
}

test "the minutes say who won what from whom, newest first" {
  play(() => {
    game = begin_game().redealt_until(it => it.taught_meaning("ann") is not none)
    game.play_turn(game.taught_meaning("ann") else "", challengers: ["bo", "cy"])
    game.play_turn("a unicorn", challengers: ["cy"])
    word = game.turn().word
    game.play_turn("a dragon")

    tab = game.open("bo")
    expect tab.texts(css(".latest p")) == ["cy said {word} means “a dragon”. not on the list"]
    expect tab.texts(css(".minutes .stamp")) == ["accepted", "exposed", "upheld"]
    expect tab.texts(css(".minutes small")) == [
      "Nobody challenged, so it went into the phrasebook.",
      "That was wrong. cy won a point from bo.",
      "That was right. ann won a point each from bo and cy.",
    ]
    expect tab.texts(css(".score b")) == ["12", "8", "10"]
  })
}
