// The words that the page shows beside each meaning. Hal only watches, and Ann speaks first.
import test_tabs { BrowserTab, css }
import server/scenarios { kill, start, wait }
import ./helpers/players { Game, begin_watched_game }
import ./helpers/samples { sample_meanings }
import ./main { play }

with scenarios, test_tabs

const everyone: List<Text> = ["hal", "ann", "bo", "cy"]

// Opens their page, and unfolds its list of meanings.
fn open_list(game: Game, name: Str) -> BrowserTab {
  tab = game.open(name)
  tab.click("The 8 meanings on the list")
  tab
}

fn list_on(tab: BrowserTab) -> List<Text> { tab.texts(css(".tags li")) }
fn choices_on(tab: BrowserTab) -> List<Text> { tab.texts(css(".choices button")) }

// How the meanings should read for someone who knows what they were taught and, over that, each
// word and meaning in `heard`.
fn expected_list(game: Game, name: Str, heard: List<(Text, Text)> = []) -> List<Text> {
  var known = Map.of(game.room(name).your_notes, note => (note.word, note.taught))
  for (word, meaning) in heard { known[word] = meaning }
  sample_meanings.map(meaning => {
    words = known.keys().filter(word => known.get(word) == meaning).sorted()
    if words.is_empty() { Text(meaning) } else { Text("{meaning} {words.join(", ")}") }
  })
}

fn word_taught_for(game: Game, name: Str, meaning: Str) -> Text? {
  game.room(name).your_notes.first_where(note => note.taught == meaning)?.word
}

test "before any ruling, each delegate sees their own four words, and a watcher sees none" {
  set_time_limit(2m)
  play(() => {
    game = begin_watched_game()
    for name in ["ann", "bo", "cy"] {
      tab = open_list(game, name)
      expect list_on(tab) == expected_list(game, name)
      expect tab.count(css(".tags .spoken-for")) == 4
    }

    expect choices_on(game.open("ann")) == expected_list(game, "ann")
    expect list_on(open_list(game, "hal"))
      == ["soup", "hat", "rain", "goat", "key", "bed", "tea", "map"]
  })
}

test "an accepted answer moves its word for everyone, at the ruling and after a restart" {
  set_time_limit(3m)
  is_high_stakes = each(false, true)
  play(() => {
    game = begin_watched_game(is_high_stakes)
      .redealt_until(it => { it.taught_meaning("cy") is some(taught) and taught != "soup" })

    (word, taught) = (game.turn().word, game.taught_meaning("cy") else "")
    tabs = everyone.map(name => open_list(game, name))
    game.translate("ann", "SOUP")
    game.respond("bo", :accept)
    wait(2s)
    for i, name in everyone { expect list_on(tabs[i]) == expected_list(game, name) }
    expect list_on(tabs[3]).has("{taught} {word}")

    game.respond("cy", :accept)
    wait(2s)
    for i, name in everyone {
      expect list_on(tabs[i]) == expected_list(game, name, [(word, "soup")])
      tabs[i].close()
    }

    kill()
    start([])
    for name in everyone {
      expect list_on(open_list(game, name)) == expected_list(game, name, [(word, "soup")])
    }
  })
}

test "words that share a meaning are in alphabetical order, for those who know them" {
  set_time_limit(3m)
  is_taught_first = each(true, false)
  play(() => {
    game = begin_watched_game().redealt_until(it => {
      taught = word_taught_for(it, "bo", "soup") else return false
      word_taught_for(it, "cy", "soup") is none
        and it.taught_meaning("cy") is not none
        and (taught < it.turn().word) == is_taught_first
    })

    (word, taught) = (game.turn().word, word_taught_for(game, "bo", "soup") else "")
    game.play_turn("SOUP")
    shown = if is_taught_first { "soup {taught}, {word}" } else { "soup {word}, {taught}" }
    bo = open_list(game, "bo")
    expect list_on(bo)[0] == shown and choices_on(bo)[0] == shown
    expect list_on(open_list(game, "cy"))[0] == "soup {word}"
  })
}

test "an upheld answer shows its word to everyone, and only once to whoever was taught it" {
  set_time_limit(2m)
  play(() => {
    game = begin_watched_game().redealt_until(it => it.taught_meaning("ann") is not none)
    (word, original) = (game.turn().word, game.taught_meaning("ann") else "")
    game.play_turn(original, challengers: ["bo"])
    expect game.verdicts() == [:upheld]
    for name in everyone {
      shown = list_on(open_list(game, name))
      expect shown.has("{original} {word}")
      expect shown == expected_list(game, name, [(word, original)])
    }
  })
}

test "an exposed answer doesn't give away its word's original meaning" {
  set_time_limit(2m)
  play(() => {
    game = begin_watched_game().redealt_until(it => {
      it.taught_meaning("bo") is none
        and it.taught_meaning("cy") is some(taught)
        and taught != "soup"
    })

    word = game.turn().word
    game.play_turn("soup", challengers: ["bo"])
    expect game.verdicts() == [:exposed]
    for name in everyone {
      expect list_on(open_list(game, name)) == expected_list(game, name)
    }

    expect game.room("bo").known_words.all(it => it.word != word)
  })
}

test "a word with an unlisted meaning is only beside that choice, until it's given a listed one" {
  set_time_limit(3m)
  play(() => {
    game = begin_watched_game().redealt_until_word_returns("wombat")
    word = game.turn().word
    heard = game.room("hal").rulings.map(it => (it.turn.word, Text(it.answer)))
    tabs = everyone.map(name => open_list(game, name))
    for i, name in everyone { expect list_on(tabs[i]) == expected_list(game, name, heard) }
    expect choices_on(tabs[1])
      == expected_list(game, "ann", heard) + ["wombat not on the list {word}"]

    game.play_turn("soup")
    wait(2s)
    for i, name in everyone {
      expect list_on(tabs[i]) == expected_list(game, name, heard + [(word, "soup")])
    }
  })
}

test "an exposed answer leaves its word where the phrasebook has it" {
  set_time_limit(3m)
  play(() => {
    game = begin_watched_game().redealt_until_word_returns("soup")
    heard = game.room("hal").rulings.map(it => (it.turn.word, Text(it.answer)))
    expect heard[0] == (game.turn().word, "soup")
    game.play_turn("wombat", challengers: ["bo"])
    expect game.verdicts().last() == :exposed
    for name in everyone {
      expect list_on(open_list(game, name)) == expected_list(game, name, heard)
    }
  })
}

test "a meaning that's spoken for can be chosen, and pressing it fills in the meaning alone" {
  set_time_limit(2m)
  play(() => {
    game = begin_watched_game().redealt_until(it => {
      first = it.turn().word
      it.play_turn("soup")
      it.turn().word != first and word_taught_for(it, "bo", "soup") is none
    })

    (first, second) = (game.room("bo").rulings[0].turn.word, game.turn().word)
    bo = game.open("bo")
    bo.click("soup {first}")
    expect bo.value("Your translation") == "soup"
    bo.click("Declare it")
    expect game.room("hal").stage is :responding(speech) and speech.answer == "soup"

    game.respond("ann", :accept)
    game.respond("cy", :accept)
    expect game.reputations() == [10, 10, 10]
    for name in everyone {
      expect list_on(open_list(game, name))
        == expected_list(game, name, [(first, "soup"), (second, "soup")])
    }
  })
}

test "a meaning with many words fits on a phone, in the list and among the choices" {
  set_time_limit(2m)
  play(() => {
    game = begin_watched_game().redealt_until(it => {
      for _ in 0..8 { it.play_turn("soup") }
      it.room("hal").phrasebook.size >= 6
    })

    tab = open_list(game, "cy")
    tab.resize(320, 640)
    expect tab.count(css(".choices button")) == 8 and not tab.overflows_horizontally(css("html"))
    floor = tab.bounding_box(css(".floor"))
    for box in tab.bounding_boxes(css(".choices button, .tags li, .spoken-for")) {
      expect floor.x <= box.x and box.x + box.width <= floor.x + floor.width
    }
  })
}
