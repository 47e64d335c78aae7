import tasks
import test_tabs { css }
import server/scenarios { kill, start, wait }
import ./floor
import ./helpers/players { Game, begin_game }
import ./main { play }

with scenarios

const no_card = "You've spent your challenge card, so you can only accept."

fn high_stakes(rounds: Int = 3) -> Game { begin_game(rounds: rounds, is_high_stakes: true) }

test "a challenge spends a card, which comes back with its owner's next word" {
  play(() => {
    game = high_stakes()
    expect game.card_holders() == ["ann", "bo", "cy"]
    game.play_turn("yak", challengers: ["bo", "cy"])
    expect game.reputations() == [8, 11, 11] and game.card_holders() == ["ann", "bo"]

    game.translate("bo", "emu")
    game.respond("ann", :accept)
    expect game.respond("cy", :challenge) fails e and e.message == no_card
    kill()
    start([])
    expect game.respond("cy", :challenge) fails e and e.message == no_card
    expect game.awaited() == ["cy"] and game.room("cy").your_response is none

    game.respond("cy", :accept)
    expect game.room("ann").phrasebook.map(it => it.meaning) == ["emu"]
    expect game.awaited() == ["cy"] and game.card_holders() == ["ann", "bo", "cy"]
    expect game.reputations() == [8, 11, 11]
  })
}

test "a card shows until the ruling, is lost with the point, and its owner can be put out" {
  set_time_limit(2m)
  play(() => {
    game = high_stakes().redealt_until(it => it.taught_meaning("ann") is not none)
    game.translate("ann", game.taught_meaning("ann") else "")
    game.respond("cy", :challenge)
    for viewer in ["ann", "bo"] { expect game.card_holders(viewer) == ["ann", "bo", "cy"] }
    expect game.card_holders("cy") == ["ann", "bo"]
    game.respond("bo", :accept)
    expect game.reputations() == [11, 10, 9] and game.card_holders() == ["ann", "bo"]

    game.translate("bo", "emu")
    game.respond("ann", :accept)
    wait(5m)
    expect game.verdicts() == [:upheld]
    game.put_out("cy", by: "ann")
    expect game.room("ann").phrasebook.map(it => it.meaning) == ["emu"]
  })
}

test "a card that wasn't used doesn't become two" {
  play(() => {
    game = high_stakes()
    for _ in 0..3 { game.play_turn("yak") }
    game.play_turn("emu", challengers: ["cy"])
    game.translate("bo", "emu")
    expect game.respond("cy", :challenge) fails e and e.message == no_card
  })
}

test "a skipped turn brings no card back, and someone who has left shows none" {
  play(() => {
    game = begin_game(["ann", "bo", "cy", "di"], is_high_stakes: true)
    game.translate("ann", "yak")
    game.respond("bo", each(:accept, :challenge))
    game.walk_out("bo")
    expect game.card_holders() == ["ann", "cy", "di"]
    game.respond("cy", :challenge)
    game.respond("di", :challenge)
    expect game.awaited() == ["cy"] and game.card_holders() == ["ann", "cy"]
  })
}

test "challenges that race for one card, on this turn and the next, spend it once" {
  play(() => {
    game = high_stakes()
    game.translate("ann", "yak")
    game.respond("bo", :accept)
    (bo, cy) = (game.client("bo"), game.client("cy"))
    replies = tasks.map_index(6, i => {
      if i == 2 {
        return bo.post_call(Server.floor.translate(game.code, 1, "emu"))
      }

      cy.post_call(Server.floor.respond(game.code, i % 2, :challenge))
    })

    expect [0, 1, 3, 4, 5].count(i => replies[i].status() == 200) == 1
    expect game.reputations() == [9, 10, 11] and game.room("cy").your_response is none
  })
}

test "with high stakes off there are no cards, and a delegate can challenge every answer" {
  play(() => {
    game = begin_game()
    expect game.card_holders().is_empty()
    game.play_turn("yak", challengers: ["cy"])
    game.play_turn("emu", challengers: ["cy"])
    expect game.reputations() == [9, 9, 12]
  })
}

// ## Through the page

test "placards show who holds a card, and others' screens don't show a secret challenge"
    with test_tabs {
  set_time_limit(2m)
  response = each("Accept", "Challenge")
  play(() => {
    game = high_stakes()
    game.translate("ann", "yak")
    (ann, bo, cy) = (game.open("ann"), game.open("bo"), game.open("cy"))
    cy.click(response)
    wait(2s)
    for tab in [ann, bo] {
      expect tab.texts(css(".hand")) == ["Holds a card", "Holds a card", "Holds a card"]
      expect tab.texts(css(".doing")) == ["Has spoken", "Deciding…", "Has responded"]
    }

    bo.click("Accept")
    wait(2s)
    cys = if response == "Accept" { "Holds a card" } else { "No card" }
    expect ann.texts(css(".hand")) == ["Holds a card", "Holds a card", cys]
  })
}

test "someone with no card can only accept, and is told whether it will come back" with test_tabs {
  set_time_limit(2m)
  returns = "You get it back when you're next handed a word."
  (name, rounds, outlook) = each(
    ("di", 1, returns),
    ("ann", 2, returns),
    ("ann", 1, "You have no turn left, so it won't come back."),
  )
  play(() => {
    game = begin_game(["ann", "bo", "cy", "di"], rounds: rounds, is_high_stakes: true)
    game.play_turn("wombat", challengers: ["cy"])
    game.play_turn("yak", challengers: [name])
    game.translate("cy", "emu")
    tab = game.open(name)
    wait(1s)
    expect tab.is_enabled("Accept")
    expect tab.is_disabled("Challenge") and tab.texts(css(".no-card")) == ["{no_card} {outlook}"]
    tab.click("Accept")
    expect game.room(name).your_response == :accept
  })
}

test "with high stakes off, the table says nothing of cards" with test_tabs {
  play(() => {
    game = begin_game()
    game.play_turn("yak", challengers: ["cy"])
    game.translate("bo", "emu")
    tab = game.open("cy")
    wait(1s)
    expect not tab.is_disabled("Challenge") and not tab.screen().contains("card")
  })
}
