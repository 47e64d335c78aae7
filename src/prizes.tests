// These play summits through the real mutations, rules and queries, on a deal that the test picks.
import server/backend { fake_user }
import server/private_rows { Private }
import ./chamber { Chamber }
import ./deal { Script }
import ./floor
import ./helpers/changes { act }
import ./helpers/samples { gathering, sample_meanings }
import ./results { Results }
import ./rulings { Turn }
import ./state { State }
import ./summits

const everyone: List<Text> = ["ann", "bo", "cy"]

// Ann hosts. The word "w0" began by meaning `meanings[0]`, and so on, and `words` says which of
// them each turn brings. Nobody was taught anything.
fn dealt(
  words: List<Int> = [0, 1, 2, 3, 4, 5, 6, 7, 8],
  meanings: List<Text> = ["soup", "hat", "rain", "goat", "key", "bed", "tea", "map", "cup"],
  is_high_stakes: Bool = true,
) -> State {
  script = Script {
    dictionary: List.filled_by(meanings.size, i => Entry { word: "w{i}", meaning: meanings[i] }),
    turns: List.filled_by(words.size, number => {
      Turn { number, speaker_id: everyone[number % 3], word: "w{words[number]}" }
    }),
  }

  var begun = gathering(["ann", "bo", "cy"]), db = State {}
  begun.terms.meanings = sample_meanings + ["cup"]
  begun.terms.rounds = words.size / 3
  begun.terms.is_high_stakes = is_high_stakes
  begun.move_to(:translating(script.turns[0]), Moment.epoch())
  db.summits.insert("S", begun)
  db.scripts.insert("S", Private("S", script))
  db
}

fn room(db: State, id: Str = "ann") -> Chamber {
  :inside(shown) = chamber.visit(fake_user(id), db, "S") else panic("they have a seat")
  shown
}

fn turn(db: State) -> Turn { room(db).stage.turn() else panic("no turn is open") }

fn translate(edit db: State, answer: Str) {
  Turn { number, speaker_id, word: _ } = turn(db)
  act(edit db, speaker_id, (it, tx) => floor.translate(edit it, edit tx, "S", number, answer))
}

fn respond(edit db: State, id: Str, response: rulings.Response) {
  number = turn(db).number
  act(edit db, id, (it, tx) => floor.respond(edit it, edit tx, "S", number, response))
}

fn play_turn(edit db: State, answer: Str, challengers: List<Text> = []) {
  translate(edit db, answer)
  for id in room(db).seats.filter(seat => seat.is_awaited).map(seat => seat.id) {
    respond(edit db, id, if challengers.has(id) { :challenge } else { :accept })
  }
}

fn adjourn(edit db: State) {
  act(edit db, "ann", (it, tx) => floor.adjourn(edit it, edit tx, "S"))
}

fn outcome(db: State) -> Results { room(db).results else panic("it isn't over") }

fn totals(db: State) -> Text {
  outcome(db).standings.map(it => Text("{it.id} {it.total}")).join(", ")
}

// The final screen and the list of summits have to agree on these.
fn winners(db: State) -> List<Text> {
  listed = everyone.filter(id => summits.mine(fake_user(id), db)[0].progress is :won)
  expect outcome(db).standings.filter(it => it.is_winner).map(it => it.id) == listed
  listed
}

test "an invention earns 2 at the end, and decides the winner, only at high stakes" {
  (is_high_stakes, standings, winner) =
    each((true, "ann 12, cy 11, bo 9", "ann"), (false, "cy 11, ann 10, bo 9", "cy"))
  var db = dealt([0, 1, 2], is_high_stakes: is_high_stakes)
  play_turn(edit db, "wombat")
  play_turn(edit db, "yak", challengers: ["cy"])
  expect room(db).seats.map(seat => seat.reputation) == [10, 9, 11] and room(db).results is none
  play_turn(edit db, "rain")
  expect totals(db) == standings and winners(db) == [winner]
  expect outcome(db).words.filter_map(it => it.payee_id).size == if is_high_stakes { 1 } else { 0 }
}

test "a word that comes back pays whoever is its author at the end, unless it's restored" {
  (answer, is_challenged, author, prizes) = each(
    ("WOMBAT", false, "ann", [2, 0, 0]),
    ("emu", false, "bo", [0, 2, 0]),
    ("hat", false, "bo", [0, 2, 0]),
    ("soup", false, "bo", [0, 0, 0]),
    ("SOUP", false, "bo", [0, 0, 0]),
    ("s\u{43e}up", false, "bo", [0, 2, 0]),
    ("emu", true, "ann", [2, 0, 0]),
    ("soup", true, "ann", [2, 0, 0]),
  )
  var db = dealt([0, 1, 2, 3, 0, 4, 5, 6, 7])
  for said in ["wombat", "hat", "rain", "goat"] { play_turn(edit db, said) }
  play_turn(edit db, answer, challengers: if is_challenged { ["cy"] } else { [] })
  expect (room(db).rulings[4].verdict is :exposed) == is_challenged
  for said in ["key", "bed", "tea", "map"] { play_turn(edit db, said) }

  expect room(db).phrasebook.first_where(it => it.word == "w0")?.author_id == author
  for seat, standing in outcome(db).standings.sorted_by(it => it.id[..]) {
    expect standing.prize == prizes[seat] and standing.inventions == prizes[seat] / 2
  }
}

test "a host who ends the summit is paid but can't win, and the answer on the floor earns nothing" {
  var db = dealt()
  play_turn(edit db, "wombat")
  play_turn(edit db, "yak", challengers: ["cy"])
  translate(edit db, "emu")
  respond(edit db, "bo", :accept)
  adjourn(edit db)
  expect totals(db) == "ann 12, cy 11, bo 9" and winners(db).is_empty()
  expect outcome(db).standings.map(it => it.place else 0) == [1, 2, 3]
}

test "someone who was put out is paid for each invention, but has no place" {
  var db = dealt()
  for said in ["soup", "wombat", "rain", "goat", "yak"] { play_turn(edit db, said) }
  translate(edit db, "bed")
  respond(edit db, "ann", :accept)
  late = Moment.epoch() + 5m
  act(edit db, "ann", time: late, (it, tx) => floor.put_out(edit it, edit tx, "S", 5, "bo"))
  for said in ["tea", "cup"] { play_turn(edit db, said) }
  expect totals(db) == "ann 10, cy 10, bo 14" and winners(db) == ["ann", "cy"]
}

// ## Secrets

fn look_alike(one: State, other: State, ids: [Text]) -> Bool {
  ids.all(id => {
    room(one, id) == room(other, id)
      and summits.mine(fake_user(id), one) == summits.mine(fake_user(id), other)
  })
}

test "nobody can tell whether an entry will be paid until the summit is over" {
  var truthful = dealt()
  var bluffed = dealt(meanings: ["cup", "hat", "rain", "goat", "key", "bed", "tea", "map", "soup"])
  play_turn(edit truthful, "soup")
  play_turn(edit bluffed, "soup")
  expect look_alike(truthful, bluffed, everyone)

  adjourn(edit truthful)
  adjourn(edit bluffed)
  expect totals(truthful) == "ann 10, bo 10, cy 10" and winners(truthful) == ["bo", "cy"]
  expect totals(bluffed) == "ann 12, bo 10, cy 10" and winners(bluffed).is_empty()
}

test "a card doesn't give away a challenge that has no ruling, even once the summit is over" {
  var challenged = dealt()
  translate(edit challenged, "soup")
  var accepted = copy challenged
  respond(edit challenged, "cy", :challenge)
  respond(edit accepted, "cy", :accept)
  expect look_alike(challenged, accepted, ["ann", "bo"])

  adjourn(edit challenged)
  adjourn(edit accepted)
  expect look_alike(challenged, accepted, everyone)
}
