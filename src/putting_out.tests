// What the table can do about someone who keeps it waiting.
import tasks
import test_tabs { css }
import server/scenarios { becomes_true, checkpoint, kill, move_clock, start, wait }
import ./floor
import ./helpers/players { Game, begin_game }
import ./helpers/users { joined }
import ./main { play }

with scenarios

const too_soon = "They haven't had their five minutes yet."
const not_awaited = "The summit isn't waiting for them now."

test "a silent speaker can be put out after five minutes, which a restart doesn't start again" {
  play(() => {
    game = begin_game(rounds: 3)
    wait(3m)
    kill()
    start([])
    wait(119s)
    expect game.put_out("ann", by: "bo") fails e and e.message == too_soon
    wait(1s)
    game.put_out("ann", by: "bo")
    expect game.verdicts().is_empty() and game.reputations() == [10, 10, 10]
    expect game.awaited() == ["bo"]

    wait(299s)
    expect game.put_out("bo", by: "cy") fails e and e.message == too_soon
    wait(1s)
    game.put_out("bo", by: "ann")  // She's still the host.
    expect game.room("cy").stage is :over(:deserted)
  })
}

test "listeners have five minutes from the answer, and putting the last one out brings the ruling" {
  play(() => {
    game = begin_game(rounds: 3)
    wait(2m)
    game.translate("ann", "yak")
    wait(4m)
    game.respond("bo", :challenge)
    wait(59s)
    expect game.put_out("cy", by: "ann") fails e and e.message == too_soon
    wait(1s)
    game.put_out("cy", by: "ann")
    expect game.reputations() == [9, 11, 10]

    game.translate("bo", "yak")
    expect game.respond("cy", :accept) fails e
      and e.message == "You've been put out of this summit."
    game.respond("ann", :challenge)
    for speaker in ["ann", "bo", "ann", "bo"] {
      expect game.awaited() == [speaker]
      game.play_turn("hat")
    }

    results = game.room("cy").results else panic("it's over")
    expect game.reputations() == [10, 10, 10]
    expect results.standings.map(it => it.is_winner) == [true, true, false]
  })
}

test "nobody puts anyone out while they're awaited, and a late response still counts" {
  play(() => {
    game = begin_game(rounds: 3)
    game.translate("ann", "yak")
    wait(6m)
    for name in ["cy", "ann", "bo"] {
      expect game.put_out(name, by: "bo") fails e and e.message == "Make your own move first."
    }

    cy_id = game.room("ann").seats[2].id
    expect joined("mal").send(Server.floor.put_out(game.code, 0, cy_id)) fails e
      and e.message == "You have no seat at this summit."

    game.respond("bo", :accept)
    expect game.put_out("bo", by: "ann") fails e and e.message == not_awaited
    expect game.put_out("ann", by: "bo") fails e and e.message == not_awaited
    game.put_out("cy", by: "bo")
    expect game.verdicts() == [:accepted]
  })
}

test "a losing host who stalls is put out, and the leader wins" {
  play(() => {
    game = begin_game(["ann", "bo"], rounds: 3)
    game.play_turn("yak", challengers: ["bo"])
    game.play_turn("hat")
    wait(5m)
    game.put_out("ann", by: "bo")

    room = game.room("bo")
    results = room.results else panic("it's over")
    expect results.standings.filter(it => it.is_winner).map(it => it.id) == [room.seats[1].id]
  })
}

test "someone who walks out doesn't restart the wait, and can't end it" {
  is_answered = each(true, false)
  play(() => {
    game = begin_game()
    if is_answered { game.translate("ann", "yak") }
    (silent, other) = if is_answered { ("bo", "ann") } else { ("ann", "bo") }
    wait(4m)
    game.walk_out("cy")
    wait(1m)
    expect game.put_out(silent, by: "cy") fails e
      and e.message == "Only the host or a delegate who is still at the table can do that."
    game.put_out(silent, by: other)
  })
}

test "a call to put someone out doesn't carry over to their next wait" {
  play(() => {
    game = begin_game(["ann", "bo"])
    game.play_turn("hat")
    wait(5m)
    stale = Server.floor.put_out(game.code, 0, game.turn().speaker_id)
    expect game.client("ann").send(stale) fails e
      and e.message == "The summit has moved on to another turn."
  })
}

test "when a late challenge races two calls to put its sender out, just one of them counts" {
  set_time_limit(5m)
  play(() => {
    game = begin_game()
    game.translate("ann", "yak")
    game.respond("cy", :accept)
    move_clock(5m)
    putting_out = Server.floor.put_out(game.code, 0, game.room("ann").seats[1].id)
    racing = [
      game.client("ann").new_call(putting_out),
      game.client("bo").new_call(Server.floor.respond(game.code, 0, :challenge)),
      game.client("cy").new_call(putting_out),
    ]

    replies = simulate(only: [], () => tasks.map_index(3, i => racing[i].send()))
    expect replies.count(reply => reply.status() == 200) == 1
    expect replies.count(reply => 400 <= reply.status() < 500) == 2
    if replies[1].status() == 200 {
      expect game.verdicts() == [:exposed] and game.awaited() == ["bo"]
    } else {
      expect game.verdicts() == [:accepted] and game.awaited() == ["cy"]
    }
  })
}

// ## Through the page

fn Game.wait_until_there_is(self, time_left: Duration) {
  deadline = @room("ann").deadline else panic("it's under way")
  wait(deadline - time_left - Moment.from_ms(checkpoint().at) + 100ms)  // for the network
}

test "everyone sees the last minute, and then the button appears by itself" with test_tabs {
  set_time_limit(2m)
  play(() => {
    game = begin_game(rounds: 3)
    (ann, bo, cy) = (game.open("ann"), game.open("bo"), game.open("cy"))
    wait(3m)
    kill()
    start([])
    game.wait_until_there_is(61s)
    expect bo.count(css(".deadline")) == 0
    game.wait_until_there_is(1m)
    for tab in [ann, bo, cy] { expect tab.texts(css(".deadline")) == ["60 seconds left"] }
    game.wait_until_there_is(1s)
    expect bo.texts(css(".deadline")) == ["1 second left"]

    wait(1s)
    for tab in [bo, cy] { expect tab.texts(css(".deadline button")) == ["Put ann out"] }
    expect ann.texts(css(".deadline"))
      == ["Your time is up. You can still move, until someone puts you out."]
    bo.click("Put ann out")
    bo.click("Cancel")
    expect game.awaited() == ["ann"]

    bo.click("Put ann out")
    bo.click("Yes, put them out")
    wait(10s)
    expect cy.texts(css(".doing")) == ["Put out", "Translating…", "Listening"]
    expect cy.count(css(".deadline")) == 0 and ann.is_visible("End early")

    game.walk_out("cy")
    wait(2s)
    expect bo.texts(css(".standings small")) == [
      "0 inventions · 0 bluffs caught",
      "Put out · 0 inventions · 0 bluffs caught",
      "Walked out · 0 inventions · 0 bluffs caught",
    ]
  })
}

test "a page that's opened in the last minute shows what's left of it" with test_tabs {
  play(() => {
    game = begin_game()
    game.wait_until_there_is(30s)
    expect game.open("bo").texts(css(".deadline")) == ["30 seconds left"]
  })
}

test "a response takes away its sender's button, and gives them the others'" with test_tabs {
  play(() => {
    game = begin_game(rounds: 3)
    game.translate("ann", "yak")
    wait(6m)
    (ann, bo) = (game.open("ann"), game.open("bo"))
    expect ann.texts(css(".deadline button")) == ["Put bo out", "Put cy out"]
    expect bo.count(css(".deadline button")) == 0

    ann.click("Put bo out")
    ann.set_network(:late_request(3s))
    ann.click("Yes, put them out")
    bo.click("Accept")
    expect becomes_true(10s, () => ann.is_visible(not_awaited))
    wait(10s)
    for tab in [ann, bo] { expect tab.texts(css(".deadline button")) == ["Put cy out"] }
  })
}

test "the question goes if its subject moves while it's being asked" with test_tabs {
  play(() => {
    game = begin_game(["ann", "bo"])
    wait(5m)
    tab = game.open("bo")
    tab.click("Put ann out")
    game.translate("ann", "yak")
    wait(2s)
    expect not tab.is_visible("Yes, put them out") and tab.count(css(".deadline")) == 0
  })
}

test "an empty table is said to have walked out only if it did" with test_tabs {
  is_put_out = each(true, false)
  play(() => {
    game = begin_game(["ann", "bo"])
    game.translate("ann", "yak")
    game.walk_out("ann")
    move_clock(5m)
    if is_put_out { game.put_out("bo", by: "ann") } else { game.walk_out("bo") }
    heading = if is_put_out { "Nobody is left at the table" } else { "Everyone walked out" }
    expect game.open("bo").texts(css(".finale h2")) == [heading]
    expect game.verdicts() == [:accepted]
  })
}
