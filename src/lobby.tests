import tasks
import test_tabs { BrowserTab, css, open_tab }
import server/scenarios { TestClient, becomes_true, kill, start, wait }
import ./chamber { Invitation }
import ./floor
import ./helpers/hosting { convened, lineup_of, room_of }
import ./helpers/samples { sample_terms }
import ./helpers/users { join_by_form, joined, signed_in }
import ./main { play }
import ./rematch
import ./summits

with scenarios

test "a code shows only an invitation, even to an admin, until they take a seat" {
  play(() => {
    (ann, admin) = (joined("ann"), signed_in("admin"))
    code = convened(ann)
    expect admin.send(Server.chamber.visit(code))
      == :outside(Invitation { title: "Talks", host: "ann", obstacle: none })

    admin.send(Server.lobby.take_seat(code))
    admin.send(Server.lobby.take_seat(code))
    expect room_of(admin, code).seats.map(seat => seat.name) == ["ann", "Admin"]
  })
}

test "nine people race for seven seats, and each who gets one has a nation of their own" {
  play(() => {
    ann = joined("ann")
    code = convened(ann)
    guests = List.filled_by(9, i => joined("guest{i}"))
    replies = tasks.map_index(9, i => guests[i].post_call(Server.lobby.take_seat(code)))
    expect replies.count(reply => reply.status() == 200) == 7
    expect replies.count(reply => reply.contains("Every seat has been taken.")) == 2
    expect Set.of(room_of(ann, code).seats.map(seat => seat.nation)).size == 8
  })
}

test "only the host can remove a delegate, change the terms, begin or cancel" {
  play(() => {
    (ann, bo, mal) = (joined("ann"), joined("bo"), joined("mal"))
    code = convened(ann)
    bo.send(Server.lobby.take_seat(code))
    ann_id = room_of(ann, code).seats[0].id
    change = Edit.of(sample_terms(), sample_terms(title: "Mine"))
    for (caller, kind) in [
      (bo, calls.CallErrorKind.forbidden),
      (mal, calls.CallErrorKind.not_found),
    ] {
      expect caller.send(Server.lobby.unseat(code, ann_id)) fails e and e.kind == kind
      expect caller.send(Server.lobby.change_terms(code, change)) fails e and e.kind == kind
      expect caller.send(Server.lobby.begin(code, lineup_of(ann, code))) fails e and e.kind == kind
      expect caller.send(Server.lobby.cancel(code)) fails e and e.kind == kind
    }
  })
}

test "a summit doesn't begin with one delegate, or without one who has just arrived" {
  play(() => {
    ann = joined("ann")
    code = convened(ann)
    expect ann.send(Server.lobby.begin(code, lineup_of(ann, code))) fails e
      and e.message == "A summit needs 2 to 8 delegates."

    joined("bo").send(Server.lobby.take_seat(code))
    without_cy = lineup_of(ann, code)
    joined("cy").send(Server.lobby.take_seat(code))
    expect ann.send(Server.lobby.begin(code, without_cy)) fails e and e.code == "changed_elsewhere"
  })
}

test "beginning teaches the delegates but not a host who watches, and closes the lobby" {
  play(() => {
    (ann, bo, cy) = (joined("ann"), joined("bo"), joined("cy"))
    code = convened(ann)
    ann.send(Server.lobby.give_up_seat(code))
    bo.send(Server.lobby.take_seat(code))
    cy.send(Server.lobby.take_seat(code))
    ann.send(Server.lobby.begin(code, lineup_of(ann, code)))
    room = room_of(bo, code)
    expect room.your_notes.size == 4 and room_of(ann, code).your_notes.is_empty()
    expect room.stage is :translating(turn) and turn.speaker_id == room.seats[0].id

    change = Edit.of(sample_terms(), sample_terms(rounds: 1))
    too_late = [
      ann.post_call(Server.lobby.begin(code, lineup_of(ann, code))),
      ann.post_call(Server.lobby.take_seat(code)),
      ann.post_call(Server.lobby.unseat(code, room.seats[0].id)),
      ann.post_call(Server.lobby.change_terms(code, change)),
      ann.post_call(Server.lobby.cancel(code)),
      bo.post_call(Server.lobby.give_up_seat(code)),
    ]
    for reply in too_late { expect reply.contains("This summit has already begun.") }
    expect ann.send(Server.floor.respond(code, 0, :accept)) fails e
      and e.message == "You're only watching this summit."
    expect room_of(bo, code) == room
  })
}

// ## Removals

const seat_taken_away = "The host has taken your seat away."

test "a removal outlasts new terms and a restart, but doesn't reach a rematch" {
  play(() => {
    (ann, bo, cy) = (joined("ann"), joined("bo"), joined("cy"))
    code = convened(ann)
    sit = Server.lobby.take_seat(code)
    bo.send(sit)
    cy.send(sit)
    ann.send(Server.lobby.unseat(code, room_of(ann, code).seats[1].id))
    cy.send(Server.lobby.give_up_seat(code))
    cy.send(sit)
    expect bo.send(sit) fails e and e.message == seat_taken_away

    _ = ann.send(Server.lobby.change_terms(code, Edit.of(sample_terms(), sample_terms(rounds: 3))))
    expect bo.send(sit) fails e and e.message == seat_taken_away
    kill()
    start([])
    expect bo.send(sit) fails e and e.message == seat_taken_away

    ann.send(Server.lobby.begin(code, lineup_of(ann, code)))
    expect bo.send(Server.chamber.visit(code)) is :outside(invitation)
      and invitation.obstacle == seat_taken_away
    cy.send(Server.floor.walk_out(code))
    next_code = ann.send(Server.rematch.call(code))
    bo.send(Server.lobby.take_seat(next_code))
    expect room_of(bo, next_code).seats.map(seat => seat.name) == ["ann", "bo"]
  })
}

test "a removal doesn't bar the host, or someone who had just given up their seat" {
  play(() => {
    (ann, bo) = (joined("ann"), joined("bo"))
    code = convened(ann)
    bo.send(Server.lobby.take_seat(code))
    seats = room_of(ann, code).seats
    bo.send(Server.lobby.give_up_seat(code))
    for seat in seats { ann.send(Server.lobby.unseat(code, seat.id)) }

    bo.send(Server.lobby.take_seat(code))
    ann.send(Server.lobby.take_seat(code))
    expect room_of(ann, code).seats.map(seat => seat.name) == ["bo", "ann"]
  })
}

// ## Through the page

test "a newcomer follows the host's link, joins, sits down and is removed" with test_tabs {
  play(() => {
    ann = joined("ann")
    code = convened(ann)
    host = ann.open_tab("/summits/{code}")
    expect host.texts(css(".code"))[0].replace(" ", "") == code
    host.click("Copy the link")
    link = host.copied() else panic("nothing was copied")
    expect link.starts_with("http") and link.ends_with("/summits/{code}")

    guest = open_tab("/summits/{code}", browser: "phone")
    join_by_form(guest, "bo")
    guest.click("Take a seat")
    expect becomes_true(2s, () => host.texts(css(".arrivals strong")) == ["ann", "bo"])
    expect host.is_visible("2 of 8 seats") and not guest.is_visible("Remove ann")

    wait(1s)
    host.click("Remove bo")
    host.click("Cancel")
    expect room_of(ann, code).seats.size == 2

    host.click("Remove bo")
    host.click("Yes, remove them")
    expect becomes_true(2s, () => guest.is_visible(seat_taken_away))
    expect not guest.is_visible("Take a seat")
  })
}

test "someone who returns sits last, and each arrival gets the first free nation" with test_tabs {
  play(() => {
    (ann, bo, cy, di) = (joined("ann"), joined("bo"), joined("cy"), joined("di"))
    code = convened(ann)
    for guest in [bo, cy] { guest.send(Server.lobby.take_seat(code)) }
    bo.send(Server.lobby.give_up_seat(code))
    for guest in [di, bo] { guest.send(Server.lobby.take_seat(code)) }

    tab = ann.open_tab("/summits/{code}")
    expect tab.texts(css(".arrivals strong")) == ["ann", "cy", "di", "bo"]
    expect tab.texts(css(".arrivals small"))
      == ["Upper Vesk", "The Orlop Isles", "Marzipania", "San Quill"]
  })
}

test "a code can be typed in any case, and a wrong one is explained" with test_tabs {
  play(() => {
    code = convened(joined("ann"))
    tab = joined("bo").open_tab("/")
    tab.type("Summit code", "NOPE")
    tab.click("Join")
    expect tab.is_visible("There's no summit with that code. It may have been canceled.")
    tab.type("Summit code", " {code[..4].lower_ascii()} {code[4..]}")
    tab.click("Join")
    expect tab.is_visible("Take a seat")
  })
}

test "a host changes the terms, gives up their seat to watch, and then cancels" with test_tabs {
  play(() => {
    ann = joined("ann")
    tab = ann.open_tab("/summits/{convened(ann)}")
    tab.click("Change")
    tab.type("Rounds", "5")
    tab.type("Meanings", sample_terms().meanings + "\n a  wet sock ")
    tab.click("Save")
    expect tab.is_visible("5 rounds, with a word for each of these 9 meanings.")
    expect tab.texts(css(".tags li")).last() == "a wet sock"

    tab.click("Just watch")
    expect tab.is_visible("0 of 8 seats") and ann.send(Server.summits.mine()).size == 1
    tab.click("Cancel summit")
    tab.click("Cancel it")
    expect tab.address() == "/" and ann.send(Server.summits.mine()).is_empty()
  })
}

test "a host who is changing the terms has to save or drop that before they begin" with test_tabs {
  (choice, first_round) = each(("Save", "Round 1 of 5"), ("Cancel", "Round 1 of 2"))
  play(() => {
    tab = editing_terms(joined("ann"), joined("bo"))
    tab.type("Rounds", "5")
    expect tab.is_disabled("Begin the summit")
    expect tab.is_visible("Save or cancel your changes to the agenda first.")
    tab.click(choice)
    tab.click("Begin the summit")
    expect tab.is_visible(first_round)
  })
}

test "no button outside the editor loses what a host has typed in it" with test_tabs {
  play(() => {
    (ann, bo) = (joined("ann"), joined("bo"))
    outside = "main button:not(form button)"
    labels = editing_terms(ann, bo).texts(css(outside))
    expect labels.size >= 5
    for label in labels {
      (tab, button) = (editing_terms(ann, bo), css(outside, text: label))
      tab.type("Meanings", "half a list")
      if not tab.is_disabled(button) { tab.click(button) }
      if tab.is_visible("Keep it") { tab.click("Keep it") }
      if tab.is_visible("Yes, remove them") { tab.click("Yes, remove them") }
      expect tab.value("Meanings") == "half a list"
    }
  })
}

// The page of a host who has a second delegate, and has pressed Change.
fn editing_terms(host: TestClient, guest: TestClient) -> BrowserTab {
  code = convened(host)
  guest.send(Server.lobby.take_seat(code))
  tab = host.open_tab("/summits/{code}")
  tab.click("Change")
  tab
}
