import tasks
import server/scenarios { kill, start, wait }
import ./helpers/players { begin_game, game_with_overruled_word }
import ./helpers/users { joined }
import ./main { play }

with scenarios

test "a ruling waits for the last response, however long that takes" {
  play(() => {
    game = begin_game()
    game.translate("ann", "a unicorn")
    game.respond("bo", :accept)
    kill()
    start([])
    wait(2h)
    expect game.room("ann").rulings.is_empty() and game.awaited() == ["cy"]

    game.respond("cy", :accept)
    expect game.verdicts() == [:accepted] and game.reputations() == [10, 10, 10]
    expect game.awaited() == ["bo"]
  })
}

test "a bluff that's challenged costs the speaker a point for each challenger" {
  play(() => {
    game = begin_game()
    game.play_turn("a unicorn", challengers: ["cy"])
    expect game.reputations() == [9, 10, 11]
    game.play_turn("a unicorn", challengers: ["ann", "cy"])
    expect game.reputations() == [10, 8, 12] and game.verdicts() == [:exposed, :exposed]
  })
}

test "a speaker who gives what they were taught wins a point from each challenger" {
  play(() => {
    game = begin_game().redealt_until(it => it.taught_meaning("ann") is not none)
    game.play_turn(game.taught_meaning("ann") else "", challengers: ["bo", "cy"])
    expect game.verdicts() == [:upheld] and game.reputations() == [12, 9, 9]
  })
}

test "an accepted invention overrules what the next speaker was taught" {
  is_trusting_notes = each(true, false)
  play(() => {
    game = game_with_overruled_word()
    if is_trusting_notes {
      game.play_turn(game.taught_meaning("ann") else "", challengers: ["bo"])
      expect game.reputations() == [9, 11]
    } else {
      game.play_turn("A  Unicorn", challengers: ["bo"])
      expect game.reputations() == [11, 9]
    }
  })
}

test "each call that's out of turn is refused, with the reason" {
  play(() => {
    game = begin_game()
    expect game.translate("bo", "hat") fails e and e.message == "It isn't your turn to translate."
    expect game.respond("bo", :accept) fails e and e.message == "The speaker hasn't answered yet."
    blank: Text = `{"code":"` + game.code + `","turn_number":0,"answer":" \ufeff"}`
    refusal = game.client("ann").post("/_calls/floor/translate", blank)
    expect refusal.contains("Enter a meaning of up to 60 characters.")

    game.translate("ann", "hat")
    game.respond("bo", :challenge)
    expect game.translate("ann", "tea") fails e and e.message == "You've already given your answer."
    expect game.respond("ann", :accept) fails e
      and e.message == "You can't respond to your own answer."
    expect game.respond("bo", :accept) fails e and e.message.starts_with("You've already responded")
    expect joined("mal").send(Server.floor.respond(game.code, 0, :accept)) fails e
      and e.message == "You have no seat at this summit."
  })
}

// A browser would draw this as "puos", which invites a challenge.
test "a speaker can't have their answer drawn backward" {
  play(() => {
    game = begin_game()
    game.translate("ann", "\u{202e}soup\u{202c}")
    expect game.room("bo").stage is :responding(speech) and speech.answer == "soup"
  })
}

test "an answer with nothing to see is refused" {
  play(() => {
    expect begin_game().translate("ann", "\u{ad}") fails e
      and e.message == "Say what the word means."
  })
}

test "a response that arrives a turn late doesn't count for the next answer" {
  play(() => {
    game = begin_game()
    game.play_turn("hat")
    game.translate("bo", "tea")
    expect game.client("cy").send(Server.floor.respond(game.code, 0, :challenge)) fails e
      and e.message == "The summit has moved on to another turn."
    expect game.awaited() == ["ann", "cy"]
  })
}

test "seven challenges at once, each sent twice, bring one ruling" {
  play(() => {
    names: List<Text> = ["ann", "bo", "cy", "di", "ed", "flo", "gus", "hal"]
    game = begin_game(names)
    game.translate("ann", "a unicorn")
    challenge = Server.floor.respond(game.code, 0, :challenge)
    replies = tasks.map_index(14, i => game.client(names[1 + i % 7]).post_call(challenge))
    expect replies.count(reply => reply.status() == 200) == 7
    expect game.verdicts() == [:exposed] and game.reputations() == [3, 11, 11, 11, 11, 11, 11, 11]
  })
}

test "the last response brings one ruling, even if the server crashes or its disk fails" {
  set_time_limit(5m)
  play(() => {
    game = begin_game(["ann", "bo"])
    game.translate("ann", "a unicorn")
    same_call = game.client("bo").with_header("idempotency-key", "k1")
    challenge = Server.floor.respond(game.code, 0, :challenge)
    _ = simulate(() => same_call.post_call(challenge))
    same_call.send(challenge)
    expect game.verdicts() == [:exposed] and game.reputations() == [9, 11]
  })
}

test "a summit is over when everyone has had all their turns" {
  play(() => {
    game = begin_game()
    for _ in 0..6 { game.play_turn("hat") }
    expect game.room("ann").stage is :over(:completed)
    expect game.client("ann").send(Server.floor.translate(game.code, 6, "hat")) fails e
      and e.message == "This summit is over."
  })
}

// ## Leaving early

test "a delegate who walks out isn't waited for, has no more turns, and can't respond" {
  play(() => {
    game = begin_game()
    game.translate("ann", "hat")
    game.respond("cy", :accept)
    game.walk_out("bo")
    expect game.verdicts() == [:accepted] and game.awaited() == ["cy"]

    game.translate("cy", "tea")
    expect game.awaited() == ["ann"]
    expect game.respond("bo", :challenge) fails e
      and e.message == "You've walked out of this summit."
  })
}

test "walking out doesn't take back an answer or a challenge" {
  play(() => {
    game = begin_game(["ann", "bo", "cy", "di"])
    game.translate("ann", "a unicorn")
    game.respond("bo", :challenge)
    game.walk_out("ann")
    game.walk_out("bo")
    expect game.awaited() == ["cy", "di"]
    game.respond("cy", :challenge)
    game.respond("di", :accept)
    expect game.reputations() == [8, 11, 11, 10]
  })
}

test "a challenge and two walkouts at once bring one ruling, in any order" {
  set_time_limit(5m)
  play(() => {
    game = begin_game(["ann", "bo", "cy", "di"])
    game.translate("ann", "a unicorn")
    racing = [
      game.client("bo").new_call(Server.floor.walk_out(game.code)),
      game.client("cy").new_call(Server.floor.walk_out(game.code)),
      game.client("di").new_call(Server.floor.respond(game.code, 0, :challenge)),
    ]

    replies = simulate(only: [], () => tasks.map_index(3, i => racing[i].send()))
    expect replies.map(reply => reply.status()) == [200, 200, 200]
    expect game.verdicts() == [:exposed] and game.reputations() == [9, 10, 10, 11]
    expect game.turn().number == 3 and game.awaited() == ["di"]
  })
}

test "the last delegate at the table still responds to an answer, and then the summit ends" {
  play(() => {
    game = begin_game(["ann", "bo"])
    game.translate("ann", "a unicorn")
    game.walk_out("ann")
    expect game.awaited() == ["bo"]
    game.respond("bo", :challenge)
    expect game.reputations() == [9, 11] and game.room("bo").stage is :over(:deserted)
  })
}

test "a turn passes if its speaker walks out, and a summit ends when one delegate is left" {
  play(() => {
    game = begin_game(["ann", "bo", "cy", "di"])
    first_turn = game.turn()
    game.walk_out("di")
    expect game.turn() == first_turn
    game.walk_out("ann")
    expect game.awaited() == ["bo"] and game.verdicts().is_empty()
    game.walk_out("cy")
    expect game.room("bo").stage is :over(:deserted)
  })
}

test "only the host can end a summit early, and no ruling is made on half the responses" {
  play(() => {
    game = begin_game()
    game.translate("ann", "a unicorn")
    game.respond("bo", :challenge)
    adjourn = Server.floor.adjourn(game.code)
    expect game.client("bo").send(adjourn) fails e and e.message == "Only the host can do that."

    game.client("ann").send(adjourn)
    expect game.room("bo").stage is :over(:adjourned) and game.reputations() == [10, 10, 10]
    expect game.walk_out("bo") fails e and e.message == "This summit is over."
  })
}
