import test_tabs { css }
import server/scenarios { wait }
import ./floor
import ./helpers/hosting { convened, lineup_of, room_of, too_many_summits }
import ./helpers/players { begin_game }
import ./lobby
import ./main { play }

with scenarios

test "only the host calls a rematch, after the end, and there's one unless it's canceled" {
  play(() => {
    game = begin_game(["ann", "bo"])
    (ann, calling) = (game.client("ann"), Server.rematch.call(game.code))
    expect ann.send(calling) fails e and e.message == "This summit isn't over yet."
    game.walk_out("bo")
    expect game.client("bo").send(calling) fails e and e.message == "Only the host can do that."

    code = ann.send(calling)
    expect ann.send(calling) == code and room_of(ann, code).terms == game.room("ann").terms
    ann.send(Server.lobby.cancel(code))
    expect game.room("bo").rematch_code is none and ann.send(calling) != code
  })
}

test "a rematch counts toward its host's summits for the day" {
  set_time_limit(2m)
  play(() => {
    game = begin_game(["ann", "bo"])
    game.walk_out("bo")
    for _ in 1..300 { _ = convened(game.client("ann")) }
    expect game.client("ann").send(Server.rematch.call(game.code)) fails e
      and e.message == too_many_summits
  })
}

test "a delegate follows the host into a rematch" with test_tabs {
  set_time_limit(2m)
  play(() => {
    game = begin_game(["ann", "bo"])
    game.walk_out("bo")
    (ann, bo) = (game.open("ann"), game.open("bo"))
    expect not bo.screen().contains("rematch")
    ann.click("Call a rematch")
    wait(2s)
    bo.click("Join the rematch")
    expect bo.address() == ann.address() and bo.texts(css(".arrivals strong")) == ["ann", "bo"]
  })
}

test "a delegate who is too late for a rematch is told, and stays where they are" with test_tabs {
  set_time_limit(2m)
  play(() => {
    game = begin_game(is_high_stakes: true)
    ann = game.client("ann")
    ann.send(Server.floor.adjourn(game.code))
    code = ann.send(Server.rematch.call(game.code))
    game.client("bo").send(Server.lobby.take_seat(code))
    ann.send(Server.lobby.begin(code, lineup_of(ann, code)))

    cy = game.open("cy")
    cy.click("Join the rematch")
    expect cy.is_visible("This summit has already begun.")
    expect cy.address() == "/summits/{game.code}" and cy.is_visible("ann ended the summit early.")
  })
}
