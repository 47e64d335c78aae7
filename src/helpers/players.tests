// Lets a scene play a summit by its delegates' names. It knows only what they could, so to be sure
// of a wrong answer, a scene gives one that isn't on the list.
import test_tabs { BrowserTab }
import server/scenarios { TestClient }
import ../../share/terms { TypedTerms }
import ../chamber { Chamber }
import ../floor
import ../lobby
import ../rulings { Response, Turn, Verdict }
import ../summits
import ./hosting { lineup_of, room_of }
import ./samples { sample_meanings, sample_terms }
import ./users { joined }

// The first of the clients is the host.
pub data Game { code: Text, clients: Map<Text, TestClient>, is_host_seated: Bool }

pub fn begin_game(
  names: List<Text> = ["ann", "bo", "cy"],
  rounds: Int = 2,
  is_high_stakes: Bool = false,
) -> Game {
  var clients = Map<Text, TestClient>()
  for name in names { clients[name] = joined(name) }
  begin_with(
    clients,
    sample_terms(rounds: rounds, is_high_stakes: is_high_stakes),
    is_host_seated: true,
  )
}

// Hal hosts and only watches, while Ann, Bo and Cy play.
pub fn begin_watched_game(is_high_stakes: Bool = false) -> Game {
  var clients = Map<Text, TestClient>()
  for name in ["hal", "ann", "bo", "cy"] { clients[name] = joined(name) }
  begin_with(
    clients,
    sample_terms(rounds: 3, is_high_stakes: is_high_stakes),
    is_host_seated: false,
  )
}

// Ann and Bo play at high stakes, and she has just been handed the word for this meaning.
pub fn game_where_word_means(meaning: Str) -> Game {
  var terms = sample_terms(is_high_stakes: true)
  terms.meanings = "{meaning}\n{sample_meanings[1..].join("\n")}"
  clients = Map.of(["ann", "bo"], name => (Text(name), joined(name)))
  begin_with(clients, terms, is_host_seated: true)
    .redealt_until(it => it.taught_meaning("ann") == meaning)
}

pub fn begin_with(
  take clients: Map<Text, TestClient>,
  terms: TypedTerms,
  is_host_seated: Bool,
) -> Game {
  host = copy clients.values()[0]
  code = host.send(Server.summits.convene(terms))
  for _, client in clients { client.send(Server.lobby.take_seat(code)) }
  if not is_host_seated { host.send(Server.lobby.give_up_seat(code)) }
  host.send(Server.lobby.begin(code, lineup_of(host, code)))
  Game { code, clients, is_host_seated }
}

// Begins new summits with the same people until one has the luck that a scene needs.
pub fn Game.redealt_until<E>(self, is_lucky: fn(Game) -> Bool fails E) -> Game {
  terms = @hosts_room().terms.as_typed()
  for _ in 0..300 {
    game = begin_with(@clients, terms, @is_host_seated)
    if is_lucky(game) { return game }
  }

  panic("no deal had that luck")
}

// Ann has just been handed a word that she was taught, but that the phrasebook says is "a unicorn".
pub fn game_with_overruled_word() -> Game {
  begin_game(["ann", "bo"]).redealt_until(game => {
    first_word = game.turn().word
    if game.taught_meaning("ann") is none { return false }
    game.play_turn("a unicorn")
    game.play_turn("a dragon")
    game.turn().word == first_word
  })
}

// Ann's answer was accepted, and she has just been handed the same word again. The other answers
// so far were "hat".
pub fn Game.redealt_until_word_returns(self, answer: Str) -> Game {
  @redealt_until(game => {
    first_word = game.turn().word
    game.play_turn(answer)
    for _ in 1..game.hosts_room().seats.size {
      if game.turn().word == first_word { return false }
      game.play_turn("hat")
    }

    game.turn().word == first_word
  })
}

// ## Looking

pub fn Game.client(self, name: Str) -> TestClient {
  @clients.get(name) else panic("no such player")
}

pub fn Game.room(self, name: Str) -> Chamber { room_of(@client(name), @code) }
pub fn Game.open(self, name: Str) -> BrowserTab { @client(name).open_tab("/summits/{@code}") }
fn Game.hosts_room(self) -> Chamber { @room(@clients.keys()[0]) }

pub fn Game.turn(self) -> Turn { @hosts_room().stage.turn() else panic("no turn is open") }
pub fn Game.reputations(self) -> List<Int> { @hosts_room().seats.map(seat => seat.reputation) }
pub fn Game.verdicts(self) -> List<Verdict> { @hosts_room().rulings.map(ruling => ruling.verdict) }

pub fn Game.awaited(self) -> List<Text> {
  @hosts_room().seats.filter(seat => seat.is_awaited).map(seat => seat.name)
}

// Those whose placards have a card on this player's screen.
pub fn Game.card_holders(self, viewer: Str = "ann") -> List<Text> {
  @room(viewer).seats.filter(seat => seat.has_card).map(seat => seat.name)
}

// What they were taught that the word on the floor means.
pub fn Game.taught_meaning(self, name: Str) -> Text? {
  word = @turn().word
  @room(name).your_notes.first_where(note => note.word == word)?.taught
}

// ## Playing

pub fn Game.translate(self, name: Str, answer: Str) {
  @client(name).send(Server.floor.translate(@code, @turn().number, answer))
}

pub fn Game.respond(self, name: Str, response: Response) {
  @client(name).send(Server.floor.respond(@code, @turn().number, response))
}

pub fn Game.walk_out(self, name: Str) { @client(name).send(Server.floor.walk_out(@code)) }

pub fn Game.put_out(self, name: Str, by: Str) {
  seat = @hosts_room().seats.first_where(it => it.name == name) else panic("no such delegate")
  @client(by).send(Server.floor.put_out(@code, @turn().number, seat.id))
}

// The speaker answers, and everyone but the challengers accepts.
pub fn Game.play_turn(self, answer: Str, challengers: List<Text> = []) {
  @translate(@awaited()[0], answer)
  for name in @awaited() {
    @respond(name, if challengers.has(name) { :challenge } else { :accept })
  }
}
