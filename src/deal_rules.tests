// These tests break each rule on purpose. The mutations never do, so nothing else would notice if a
// rule were weakened or removed.
import server/private_rows { Private }
import ./deal { Deal }
import ./helpers/changes { at_stage, begin_at, broken_rule, deal_for_three }
import ./helpers/samples { first_turn, gathering }

fn broken_by_deal(spoil: fn(edit Deal)) -> Text? {
  var dealt = deal_for_three()
  spoil(edit dealt)
  broken_rule(at_stage(:gathering), "ann", db => begin_at(edit db, dealt))
}

fn broken_by_teaching(spoil: fn(edit Vocabulary)) -> Text? {
  broken_by_deal(it => if edit it.vocabularies.get("bo") is some(taught) { spoil(edit taught) })
}

const deal_fits = "a summit begins with a deal that fits it"

test "a summit can begin with a deal as it was made" {
  expect broken_by_deal(_ => {}) is none
}

test "what was dealt never changes" {
  var dealt = at_stage(:translating(first_turn))
  dealt.scripts.insert("S", Private("S", Script { dictionary: [], turns: [] }))
  dealt.vocabularies.insert(("S", "ann"), Private("ann", Vocabulary { entries: [] }))
  rule = "what was dealt never changes"
  expect broken_rule(dealt, "ann", db => db.scripts.remove("S")) == rule
  expect broken_rule(dealt, "ann", db => db.vocabularies.remove(("S", "ann"))) == rule
}

test "nothing is dealt before a summit begins, or afterward" {
  (rule, dealt) = ("nothing is dealt except as a summit begins", deal_for_three())
  db = at_stage(each(summit.Stage.gathering, :translating(dealt.script.turns[0])))
  taught = Private("bo", dealt.vocabularies.values()[1])
  expect broken_rule(db, "ann", it => it.scripts.put("S", Private("S", dealt.script))) == rule
  expect broken_rule(db, "ann", it => it.vocabularies.put(("S", "bo"), taught)) == rule
  expect broken_rule(db, "ann", it => it.vocabularies.put(("T", "bo"), taught)) == rule
}

test "every delegate is taught, and nobody else" {
  expect broken_by_deal(it => { _ = it.vocabularies.swap_remove("cy") }) == deal_fits
  expect broken_by_deal(it => { it.vocabularies["mal"] = it.vocabularies.values()[0] })
    == "only delegates are taught"
}

test "a vocabulary belongs to its delegate" {
  dealt = deal_for_three()
  broken = broken_rule(at_stage(:gathering), "ann", db => {
    begin_at(edit db, dealt)
    db.vocabularies.put(("S", "bo"), Private("ann", dealt.vocabularies.values()[1]))
  })

  expect broken == deal_fits
}

test "a vocabulary is four different words, with the dictionary's meanings" {
  expect broken_by_teaching(it => { it.entries[3].meaning = "a unicorn" }) == deal_fits
  expect broken_by_teaching(it => { it.entries[3].word = "xyzzy" }) == deal_fits
  expect broken_by_teaching(it => { it.entries[3] = it.entries[0] }) == deal_fits
  expect broken_by_teaching(it => it.entries.truncate(3)) == deal_fits
}

test "a script has the host's meanings, and each delegate's turns in order" {
  expect broken_by_deal(it => it.script.dictionary.truncate(7)) == deal_fits
  expect broken_by_deal(it => it.script.turns.truncate(5)) == deal_fits
  expect broken_by_deal(it => { it.script.turns[4].speaker_id = "ann" }) == deal_fits
  expect broken_by_deal(it => { it.script.turns[4].number = 1 }) == deal_fits
  expect broken_by_deal(it => { it.script.turns[4].word = "xyzzy" }) == deal_fits
}

// These ask the script alone, since a vocabulary would usually disagree with it too.
test "a dictionary has no meaning that the host didn't list, and no word twice" {
  (summit, script) = (gathering(["ann", "bo", "cy"]), deal_for_three().script)
  unspoken = script.dictionary.find_where(it => script.turns.all(turn => turn.word != it.word))
    else panic("there are eight words, and six turns")

  var with_unicorn = copy script, with_twin = copy script
  with_unicorn.dictionary[unspoken].meaning = "a unicorn"
  with_twin.dictionary[unspoken].word = script.turns[0].word
  fit = [script, with_unicorn, with_twin].map(it => it.fits(summit.terms, summit.delegate_ids()))
  expect fit == [true, false, false]
}
