// Summits that are under way, whose lists and rulings come from a release that compared spellings
// differently.
import test_tabs { css }
import server/members
import server/private_rows { Private }
import server/rules
import server/saved_state
import server/scenarios
import ../share/terms { Meaning, Meanings, Terms }
import ./deal { Script, Vocabulary }
import ./helpers/flags { england, scotland }
import ./helpers/players { Game }
import ./helpers/samples { gathering }
import ./helpers/upgrades { LawlessState, after_running, start_todays_release }
import ./helpers/users { signed_in }
import ./language { Entry }
import ./rulings { Ruling, Turn, Verdict }
import ./state
import ./summit { Summit }

with scenarios, test_tabs

const names: List<Text> = ["ann", "bo"]
const meanings: Meanings = ["inek", england, "kır", "kir", "hat", "rain", "goat", "key"]
const words: List<Text> = ["zub", "mog", "plim", "hob", "ulm", "vash", "wob", "yarl"]

// Saves a summit after its first turn, in which Bo challenged Ann. The other three turns bring
// "hob", which means "kir". Both were taught the last four words.
fn earlier_release(word: Str, answer: Meaning, verdict: Verdict) -> u8 {
  earlier = saved_state.Database<LawlessState>.new()
  dictionary = List.filled_by(8, i => Entry { word: words[i], meaning: meanings[i] })
  with saved_state.Store = earlier.open(state.store_options) {
    password = members.hash_password("a-password", earlier)
    earlier.change(rules.no_caller(), (db, tx) => {
      var ids = List<Text>()
      for name in names {
        id = members.add_account(edit tx, "{name}@example.com", password, earlier).id
        db.names.insert(id, name)
        db.vocabularies.insert(("S", id), Private(id, Vocabulary { entries: dictionary[4..] }))
        ids.push(id)
      }

      turns = List.filled_by(4, i => {
        Turn { number: i, speaker_id: ids[i % 2], word: if i == 0 { word } else { "hob" } }
      })

      var summit = Summit { ..gathering([ids[0], ids[1]]), host_id: ids[0] }
      summit.terms = Terms { title: "Talks", meanings, rounds: 2, is_high_stakes: true }
      summit.rulings = [Ruling { turn: turns[0], answer, challenger_ids: [ids[1]], verdict }]
      summit.move_to(:translating(turns[1]), tx.now)
      db.summits.insert("S", summit)
      db.scripts.insert("S", Private("S", Script { dictionary, turns }))
    })
  }

  0
}

fn play_on_from(word: Str, answer: Meaning, verdict: Verdict, scene: fn(Game)) {
  after_running(
    () => earlier_release(word, answer, verdict),
    () => {
      start_todays_release()
      scene(Game {
        code: "S",
        clients: Map.of(names, it => (it, signed_in(it))),
        is_host_seated: true,
      })
    },
  )
}

test "an earlier ruling stands, and a list with both “kır” and “kir” is played to its end" {
  play_on_from("zub", "İnek", :exposed, game => {
    expect game.verdicts() == [:exposed] and game.reputations() == [9, 11]

    game.play_turn("kır", challengers: ["ann"])
    game.play_turn("kir", challengers: ["bo"])
    game.play_turn("KIR")
    expect game.verdicts() == [:exposed, :upheld, :upheld, :accepted]
    expect game.room("ann").stage is :over(:completed)
    expect game.open("ann").texts(css(".standings li b")) == ["11", "9"]
  })
}

test "the choice that was pressed is the one that lights up, even if another is the same meaning" {
  play_on_from("zub", "İnek", :exposed, game => {
    bo = game.open("bo")
    for choice in ["kir", "kır"] {
      bo.click(css(".choices .meaning", text: choice))
      expect bo.texts(css(".choices [aria-pressed=true]")) == [choice]
    }
  })
}

test "a word that means England's flag isn't shown beside Scotland's, though that was upheld" {
  play_on_from("mog", scotland, :upheld, game => {
    game.play_turn(scotland)
    expect game.verdicts() == [:upheld, :accepted]
    expect game.open("ann").texts(css(".choices button")).last() == "{scotland} not on the list hob"
  })
}
