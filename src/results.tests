import test_tabs { css }
import server/scenarios
import ./floor
import ./helpers/players { begin_game }
import ./helpers/samples { gathering, ruled }
import ./main { play }
import ./summits

test "ties share a place, a leader who walked out has none, and only a new meaning is an invention" {
  var ended = Summit { ..gathering(["ann", "bo", "cy", "di"]), stage: :over(:completed) }
  ended.delegates[1].has_left = true
  ended.rulings = [
    ruled("ann", :accepted, answer: "soup"),
    ruled("cy", :accepted, answer: "hat"),
    ruled("di", :accepted, answer: "HAT"),
    ruled("ann", :exposed, ["bo"], answer: "soup"),
    ruled("bo", :upheld, ["ann"], answer: "hat"),
  ]

  Results { standings, words } = Results(ended, [Entry { word: "zub", meaning: "soup" }])
  expect words == [WordFate { word: "zub", original: "soup", overruled_by: "HAT", payee_id: none }]
  expect standings == [
    Standing {
      id: "cy",
      place: 1,
      is_winner: true,
      inventions: 1,
      catches: 0,
      prize: 0,
      total: 10,
    },
    Standing {
      id: "di",
      place: 1,
      is_winner: true,
      inventions: 0,
      catches: 0,
      prize: 0,
      total: 10,
    },
    Standing {
      id: "ann",
      place: 3,
      is_winner: false,
      inventions: 0,
      catches: 0,
      prize: 0,
      total: 8,
    },
    Standing {
      id: "bo",
      place: none,
      is_winner: false,
      inventions: 0,
      catches: 1,
      prize: 0,
      total: 12,
    },
  ]
}

test "the end names the winner, and reveals just the words that were ruled on"
    with scenarios, test_tabs {
  set_time_limit(2m)
  play(() => {
    game = begin_game().redealt_until(it => it.taught_meaning("ann") is not none)
    (word, original) = (game.turn().word, game.taught_meaning("ann") else "")
    game.play_turn("a unicorn")
    game.play_turn("a dragon", challengers: ["cy"])
    expect game.room("bo").results is none
    game.client("ann").send(Server.floor.adjourn(game.code))

    tab = game.open("bo")
    expect tab.is_visible("ann ended the summit early.")
    expect tab.texts(css(".finale h2")) == ["cy wins"]
    expect tab.texts(css(".standings strong")) == ["cy", "ann", "bo"]
    expect tab.texts(css(".standings .place")) == ["1", "2", "3"]
    expect tab.texts(css(".standings b")) == ["11", "10", "9"]
    expect tab.texts(css(".standings small")) == [
      "0 inventions · 1 bluff caught",
      "1 invention · 0 bluffs caught",
      "0 inventions · 0 bluffs caught",
    ]

    cells = tab.texts(css(".truth td:not(:empty)"))
    expect cells.size == 4 and cells[..2] == [word, "{original} now a unicorn not on the list"]
    expect tab.texts(css(".truth del")) == [original]
  })
}

test "a summit in which nobody challenges is shared by all" with scenarios, test_tabs {
  set_time_limit(2m)
  play(() => {
    game = begin_game()
    for _ in 0..6 { game.play_turn("hat") }
    expect game.open("bo").texts(css(".finale h2")) == ["ann, bo and cy share the win"]
  })
}

// ## Ending early

test "a summit is concluded if its last listener walks out on the last answer"
    with scenarios, test_tabs {
  set_time_limit(2m)
  play(() => {
    game = begin_game(["ann", "bo"], rounds: 1, is_high_stakes: true)
    game.play_turn("yak", challengers: ["bo"])
    game.translate("bo", "wombat")
    game.walk_out("ann")
    expect game.verdicts() == [:exposed, :accepted]

    tab = game.open("bo")
    expect tab.is_visible("The summit has concluded.")
    expect tab.texts(css(".finale h2")) == ["bo wins"]
    expect tab.texts(css(".standings strong")) == ["bo", "ann"]
    expect tab.texts(css(".standings b")) == ["13", "9"]
  })
}

test "a summit is deserted if its last speaker walks out instead of answering"
    with scenarios, test_tabs {
  set_time_limit(2m)
  play(() => {
    game = begin_game(["ann", "bo"], rounds: 1, is_high_stakes: true)
    game.play_turn("yak", challengers: ["bo"])
    game.walk_out("bo")

    tab = game.open("bo")
    expect tab.is_visible("Too few delegates were left to go on.")
    expect tab.texts(css(".finale h2")) == ["ann wins"]
    expect tab.texts(css(".standings strong")) == ["ann", "bo"]
    expect tab.texts(css(".standings b")) == ["9", "11"]
  })
}

test "a host who ends the summit while ahead doesn't win, and nobody moves up"
    with scenarios, test_tabs {
  set_time_limit(2m)
  play(() => {
    game = begin_game(rounds: 3)
    game.play_turn("wombat")
    game.play_turn("yak", challengers: ["ann"])
    game.client("ann").send(Server.floor.adjourn(game.code))

    tab = game.open("cy")
    expect tab.texts(css(".finale h2")) == ["Nobody wins"]
    expect tab.is_visible(
      "ann was in first place, but a host who ends a summit early can't win it."
    )
    expect not tab.screen().contains("walked out")
    expect tab.texts(css(".standings strong")) == ["ann", "cy", "bo"]
    expect tab.texts(css(".standings .place")) == ["1", "2", "3"]
    expect tab.texts(css(".standings b")) == ["11", "10", "9"]
    expect game.client("ann").send(Server.summits.mine()).map(it => it.progress) == [:over]
  })
}

test "whoever is level with a host who ends the summit wins alone" with scenarios, test_tabs {
  set_time_limit(2m)
  play(() => {
    game = begin_game(rounds: 3)
    game.play_turn("wombat")
    game.play_turn("yak", challengers: ["ann", "cy"])
    game.client("ann").send(Server.floor.adjourn(game.code))

    tab = game.open("bo")
    expect tab.texts(css(".finale h2")) == ["cy wins"] and game.reputations() == [11, 8, 11]
    expect tab.texts(css(".standings .place")) == ["1", "1", "3"]
  })
}
