// What players see of share/spelling.stet. These scenes call the server, which that module's own
// tests can't do.
import test_tabs { css }
import server/scenarios { wait }
import ../share/terms { TypedTerms }
import ./floor
import ./helpers/flags { england, plain_flag, scotland, tags, wales }
import ./helpers/hosting { room_of }
import ./helpers/players { game_where_word_means }
import ./helpers/samples { sample_terms }
import ./helpers/users { joined, signed_in }
import ./main { play }
import ./people
import ./summits

with scenarios, test_tabs

// Ann gives this answer and Bo challenges it.
fn expect_judged(answer: Str, meaning: Str, is_right: Bool) {
  game = game_where_word_means(meaning)
  ann = game.open("ann")
  ann.type("Your translation", answer)
  expect ann.count(css(".choices [aria-pressed=true]")) == if is_right { 1 } else { 0 }
  ann.click("Declare it")

  mark = if is_right { "" } else { " not on the list" }
  expect game.open("bo").texts(css(".speech")) == ["ann says it means “{answer}”{mark}"]
  game.respond("bo", :challenge)
  expect game.verdicts() == [if is_right { :upheld } else { :exposed }]
  expect game.reputations() == if is_right { [11, 9] } else { [9, 11] }
}

// Ann gives this answer, Bo accepts it, and she ends the summit.
fn expect_accepted(answer: Str, meaning: Str, is_invention: Bool) {
  game = game_where_word_means(meaning)
  word = game.turn().word
  game.play_turn(answer)
  tabs = [game.open("ann"), game.open("bo")]
  for tab in tabs {
    tab.click("The 8 meanings on the list")
    beside = tab.texts(css(".tags li")).filter(it => it.contains(word))
    expect beside == if is_invention { [] } else { ["{meaning} {word}"] }
  }

  game.client("ann").send(Server.floor.adjourn(game.code))
  wait(2s)
  standing = if is_invention {
    "10 from play, and 2 for 1 invention"
  } else {
    "10 from play, and no inventions"
  }

  expect tabs[0].has_text(css(".standings li", showing: "ann"), standing)
}

fn convene_with(more_meanings: [Str]) {
  var terms = sample_terms()
  terms.meanings += "\n" + more_meanings.join("\n")
  _ = joined("ann").send(Server.summits.convene(terms))
}

// ## Tidying

// A name comes before an answer in the minutes, so it could turn that around too.
test "titles, lists and names are tidied, and refused if there's nothing to see" {
  play(() => {
    (ann, admin) = (joined("ann", typed_name: "\u{202e}Ann"), signed_in("admin"))
    typed = TypedTerms {
      title: "\u{202e}Talks",
      meanings: "\u{ad}\n\u{202e}" + sample_terms().meanings,
      rounds: 2,
    }

    room = room_of(ann, ann.send(Server.summits.convene(typed)))
    expect room.terms.as_typed() == sample_terms() and room.host == "Ann"
    admin.send(Server.people.invite("\u{202e}Bo", "bo@example.com", :member))
    expect admin.send(Server.people.list()).last()?.name == "Bo"

    expect ann.send(Server.summits.convene(sample_terms(title: "\u{ad}"))) fails e
      and e.message == "Enter a title."
    expect admin.send(Server.people.invite("\u{ad}", "cy@example.com", :member)) fails e
      and e.message == "Enter a name."
  })
}

// ## Turkish

test "a Turkish capital doesn't make a right answer wrong, but an accent does" {
  set_time_limit(2m)
  (answer, meaning, is_right) = each(
    ("İnek", "inek", true),
    ("istanbul", "İstanbul", true),
    ("ışık", "Işık", true),
    ("IŞIK", "ışık", true),
    ("ínek", "inek", false),
  )
  play(() => expect_judged(answer, meaning, is_right))
}

test "a Turkish capital isn't an invention" {
  set_time_limit(2m)
  play(() => expect_accepted("İnek", "inek", is_invention: false))
}

test "a list can't have two meanings that differ only in the dot on an i" {
  play(() => {
    expect convene_with(["kır", "kir"]) fails e and e.message == "“kir” is on the list twice."
  })
}

// ## Quotation marks

test "German quotation marks don't make a right answer wrong, but another kind of mark does" {
  set_time_limit(2m)
  (answer, meaning, is_right) = each(
    ("say „hi“", `say "hi"`, true),
    ("say ‚hi‘", "say 'hi'", true),
    ("say «hi»", `say "hi"`, false),
    ("say 'hi'", `say "hi"`, false),
  )
  play(() => expect_judged(answer, meaning, is_right))
}

// ## Flags

test "one country's flag doesn't pass for another's, and tags without a flag don't count" {
  set_time_limit(2m)
  (answer, meaning, is_right) = each(
    (scotland, england, false),
    (england, england, true),
    ("soup" + tags("gbsct"), "soup", true),
  )
  play(() => expect_judged(answer, meaning, is_right))
}

test "another country's flag is an invention" {
  set_time_limit(2m)
  play(() => expect_accepted(scotland, england, is_invention: true))
}

test "a list can have all three flags and the plain black one" {
  play(() => {
    expect convene_with([england, scotland, wales, plain_flag]) succeeds
  })
}

// ## Limits

test "another region's flag is the plain black one, and “ß” is “ss”, in an answer or a list" {
  set_time_limit(2m)
  (answer, meaning) = each((plain_flag + tags("ustx"), plain_flag), ("Busse", "Buße"))
  play(() => expect_judged(answer, meaning, is_right: true))
  play(() => {
    expect convene_with([meaning, answer]) fails e
      and e.message == "“{answer}” is on the list twice."
  })
}
