import calls { Edit }
import server/access_test { Customer }
import server/scenarios { TestClient, anonymous, move_clock }
import server/two_worlds
import ./floor
import ./helpers/hosting { convened, lineup_of, room_of }
import ./helpers/players { begin_game }
import ./helpers/samples { sample_terms }
import ./helpers/users { invited, joined, signed_in }
import ./lobby
import ./main { play }
import ./people

// This fails if a user can see or change what's another's, or use what's only for staff. It finds
// each export by itself. What the app is meant to share is listed here.
test "each route keeps users apart" with scenarios {
  set_time_limit(5m)
  access_test.run(play, set_up_users, [
    :shared("/_calls/account/join"),
    :shared("/_calls/reset/*"),

    // A code is an invitation, and works for whoever has it.
    :shared_input("/_calls/chamber/visit /_calls/lobby/take_seat", "code"),
  ])
}

// The test above lets a `:shared` route send anything. This one plays a scene twice, changing only
// a secret, and fails if any route then sends an outsider something different.
test "only staff can tell what a member's email address is" with scenarios {
  set_time_limit(5m)
  two_worlds.run(play, worlds => {
    (admin, (bo, _)) = (signed_in("admin"), invited("bo"))
    _ = worlds.secretly_either(
      owner: admin,
      outsiders: [bo, anonymous()],
      () => admin.post_call(Server.people.invite("Ann", "ann@example.com", :member)),
      () => admin.post_call(Server.people.invite("Ann", "amy@example.com", :member)),
    )

    play_a_turn(bo, admin, title: "Talks")
  })
}

test "nobody else can tell whether a delegate has accepted or challenged" with scenarios {
  set_time_limit(5m)
  is_high_stakes = each(false, true)
  two_worlds.run(play, worlds => {
    // Di never responds, so there's no ruling, whatever the outsiders try.
    game = begin_game(["ann", "bo", "cy", "di"], is_high_stakes: is_high_stakes)
    (bo, bo_id) = (game.client("bo"), game.room("bo").seats[1].id)
    game.translate("ann", "hat")
    _ = worlds.secretly_either(
      owner: bo,
      outsiders: [game.client("ann"), game.client("cy")],
      () => bo.post_call(Server.floor.respond(game.code, 0, :accept)),
      () => bo.post_call(Server.floor.respond(game.code, 0, :challenge)),
    )

    game.respond("cy", :challenge)
    for name in ["ann", "cy"] {
      try_to_change_terms(game.client(name), game.code)
      _ = game.client(name).post_call(Server.floor.put_out(game.code, 0, bo_id))
    }
  })
}

test "a stranger or an admin who has the code can't tell what was answered" with scenarios {
  set_time_limit(5m)
  two_worlds.run(play, worlds => {
    game = begin_game(["ann", "bo"])
    (ann, outsiders) = (game.client("ann"), [joined("mal"), signed_in("admin")])
    bo_id = game.room("bo").seats[1].id
    _ = worlds.secretly_either(
      owner: ann,
      outsiders: outsiders,
      () => ann.post_call(Server.floor.translate(game.code, 0, "hat")),
      () => ann.post_call(Server.floor.translate(game.code, 0, "tea")),
    )

    for outsider in outsiders {
      _ = outsider.post_call(Server.floor.respond(game.code, 0, :challenge))
      _ = outsider.post_call(Server.floor.walk_out(game.code))
      _ = outsider.post_call(Server.floor.put_out(game.code, 0, bo_id))
      try_to_change_terms(outsider, game.code)
    }
  })
}

// two_worlds can't make up this call by itself, but it compares the refusals.
fn try_to_change_terms(outsider: TestClient, code: Str) {
  change = Edit.of(sample_terms(), sample_terms(rounds: 3))
  _ = outsider.post_call(Server.lobby.change_terms(code, change))
}

// What staff may use comes after `except`, so a route that's added later has to refuse them too.
const only_for_admins = """
  /_calls/people/* except /_calls/people/list /_calls/people/invite /_calls/people/withdraw
  /_calls/people/set_disabled
  """

// This is called for each of two users, on one server. If the test can't make an export work, it
// prints a line to add here, and a release waits for that.
fn set_up_users(name: Str) -> Customer {
  (user, signed_out, admin) = (joined(name), joined("old-{name}"), signed_in("admin"))
  expect signed_out.post("/_calls/sign_out", "").status() == 204
  ((clerk, _), (leaver, leaver_id)) =
    (invited("clerk-{name}", :staff), invited("left-{name}", :staff))
  admin.send(Server.people.invite("New", "new-{name}@example.com", :member))
  friend = joined("friend-{name}")
  play_a_turn(user, friend, title: "The {name} talks")
  Customer {
    people: [user, friend],
    staff: [copy admin, copy clerk],  // They may see every user's data.
    staff_only: ["/_calls/people/*"],
    refused: [(signed_out, "/_calls/account/my_name"), (clerk, only_for_admins)],
    leavers: [(leaver, admin.new_call(Server.people.set_disabled(leaver_id, true)))],
  }
}

// Sends the calls that these tests can't make up by themselves.
fn play_a_turn(host: TestClient, friend: TestClient, title: Str) {
  change = Edit.of(sample_terms(title), sample_terms(title, rounds: 3))
  _ = host.send(Server.lobby.change_terms(convened(host, title), change))

  code = convened(host, title)
  friend.send(Server.lobby.take_seat(code))
  host.send(Server.lobby.begin(code, lineup_of(host, code)))
  host.send(Server.floor.translate(code, 0, "hat"))
  friend.send(Server.floor.respond(code, 0, :accept))
  move_clock(5m)
  host.send(Server.floor.put_out(code, 1, room_of(host, code).seats[1].id))
}
