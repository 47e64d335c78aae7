// Plays generated summits through the real mutations, beside a plain model that keeps one meaning
// and author for each word, one score for each delegate, a set of spent cards and a set of the
// words whose meanings everyone has heard.
import server/private_rows { Private }
import ../share/glossary { Glossary }
import ./deal { Deal, Vocabulary }
import ./floor
import ./helpers/changes { act }
import ./helpers/samples { gathering, sample_meanings }
import ./known_words
import ./phrasebook
import ./reputation
import ./results { Results }

type Luck = Int where 0 <= it < 24

// What the delegate who is waited for does next, unless the host puts them out.
data Move { luck: Luck, is_bold: Bool }

data Model {
  meanings: Map<Text, Text>,
  scores: Map<Text, Int>,
  challengers: List<Text> = [],
  spent: Set<Text> = Set(),
  authors: Map<Text, Text> = Map(),
  heard: Set<Text> = Set(),
}

fn Model.rule_on(edit self, speech: rulings.Speech) {
  is_right = @meanings.get(speech.turn.word) == speech.answer
  if is_right or @challengers.is_empty() { @heard.add(speech.turn.word) }
  if @challengers.is_empty() {
    @meanings[speech.turn.word] = speech.answer
    if not is_right or not @authors.has(speech.turn.word) {
      @authors[speech.turn.word] = speech.turn.speaker_id
    }
  }

  for challenger in replace(edit @challengers, []) {
    @spent.add(challenger)
    @scores.get_or_insert(speech.turn.speaker_id, 0) += if is_right { 1 } else { -1 }
    @scores.get_or_insert(challenger, 0) += if is_right { -1 } else { 1 }
  }
}

fn Model.words_for(self, meaning: Str, taught: Vocabulary) -> List<Text> {
  @meanings.keys().sorted().filter(word => {
    is_known = @heard.has(word) or taught.entries.any(it => it.word == word)
    is_known and @meanings.get(word) == meaning
  })
}

fn saved(db: State) -> Summit { db.summits.get("S") else panic("it's never removed") }

fn make_move(edit db: State, edit model: Model, move: Move, time: Moment) {
  was = saved(db)
  number = was.current_turn().number
  awaited = db.awaited_ids("S", was)
  expect not awaited.is_empty()
  id = awaited[move.luck % awaited.size]
  is_put_out = move.luck == 17 and not awaited.has("ann")

  act(edit db, if is_put_out { "ann" } else { id }, time: time, (it, tx) => {
    if is_put_out {
      floor.put_out(edit it, edit tx, "S", number, id)
    } else if move.luck == 13 {
      floor.walk_out(edit it, edit tx, "S")
    } else if was.stage is :translating(turn) {
      truth = model.meanings.get(turn.word) else panic("every word has a meaning")
      answer: Text = if move.is_bold { sample_meanings[move.luck % 8] } else { truth }
      floor.translate(edit it, edit tx, "S", number, answer)
    } else if move.is_bold and not (was.terms.is_high_stakes and model.spent.has(id)) {
      floor.respond(edit it, edit tx, "S", number, :challenge)
      model.challengers.push(id)
    } else {
      if move.is_bold {
        expect floor.respond(edit it, edit tx, "S", number, :challenge) fails _
      }

      floor.respond(edit it, edit tx, "S", number, :accept)
    }
  })

  if was.stage is :responding(speech) and awaited.size == 1 { model.rule_on(speech) }
  if saved(db).stage is :translating(next) { _ = model.spent.swap_remove(next.speaker_id) }
}

test "any summit comes to an end, with the scores of a plain model" (moves: List<Move>) {
  everyone: List<Text> = ["ann", "bo", "cy", "di"]
  ids = everyone[..each(2, 3, 4)]
  var begun = gathering(ids)
  begun.terms.rounds = 5
  begun.terms.is_high_stakes = each(false, true)
  Deal { script, vocabularies } = Deal(begun.terms, ids)
  begun.move_to(:translating(script.turns[0]), Moment.epoch())

  var db = State {}
  db.summits.insert("S", begun)
  db.scripts.insert("S", Private("S", script))
  var model = Model {
    meanings: Map.of(script.dictionary, entry => (entry.word, Text(entry.meaning))),
    scores: Map.of(ids, id => (id, 10)),
  }

  // The moves repeat, five minutes apart. Each delegate makes at most one in each turn.
  cycle = moves + [Move { luck: 0, is_bold: false }]
  for i in 0..script.turns.size * ids.size {
    if saved(db).stage is :over(_) { break }
    make_move(edit db, edit model, cycle[i % cycle.size], Moment.epoch() + 5m * (i + 1))
    expect ids.map(id => reputation.of(saved(db).rulings, id)) == model.scores.values()
    for taught in [Vocabulary { entries: [] }, vocabularies.values()[i % ids.size]] {
      glossary = Glossary(known_words.glosses(saved(db).rulings, taught.entries))
      for meaning in sample_meanings {
        expect glossary.words_for(meaning) == model.words_for(meaning, taught)
      }
    }

    if begun.terms.is_high_stakes and saved(db).stage is not :over(_) {
      expect ids.filter(id => saved(db).holds_card(id))
        == saved(db).present_ids().filter(id => not model.spent.has(id))
    }
  }

  expect saved(db).stage is :over(_)
  expect phrasebook.entries(saved(db).rulings).all(it => model.authors.get(it.word) == it.author_id)
  for original in script.dictionary {
    if begun.terms.is_high_stakes and model.meanings.get(original.word) != original.meaning {
      author = model.authors.get(original.word) else panic("someone changed it")
      model.scores.get_or_insert(author, 0) += 2
    }
  }

  best = saved(db).present_ids().filter_map(id => model.scores.get(id).map(it => it)).max()
  for standing in Results(saved(db), script.dictionary).standings {
    expect model.scores.get(standing.id) == standing.total
    expect standing.is_winner
      == (saved(db).present_ids().has(standing.id) and best == standing.total)
  }
}
