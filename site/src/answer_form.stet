// Where the speaker picks a meaning, or invents one.
import ../../share/glossary { Gloss, Glossary }
import ../../share/spelling { Listed, is_same_meaning }
import ../../src/chamber { Chamber, Turn }
import ../../src/floor
import ./spoken_for { SpokenFor }
import ./unlisted_mark { UnlistedMark }
import ./wording { phrasebook_meaning }

pub view AnswerForm(room: Chamber, turn: Turn, listed: Listed) {
  var answer = ""
  live choices = possible_meanings(room, turn.word, listed)
  live chosen = choice_for(@answer, @choices)
  live glossary = Glossary(trusted_glosses(room, listed))

  // allow(unchecked-edit): its only field starts blank, and an answer replaces nothing.
  <form on.submit={await Server.floor.translate(room.code, turn.number, form)}>
    <div class="choices" role="group" aria-label="Meanings">
      for choice in @choices {
        <button
          type="button"
          class="plain"
          aria-pressed={@chosen == choice}
          on.click={@answer = choice}
        >
          <span>
            <span class="meaning">{choice}<UnlistedMark listed={listed} answer={choice}/></span>
            <SpokenFor glossary={@glossary} meaning={choice}/>
          </span>
        </button>
      }
    </div>
    <div class="answer">
      <div>
        <input
          name="answer"
          aria-label="Your translation"
          placeholder="Pick or invent one"
          value={edit @answer}
          autocomplete="off"
          required
        />
      </div>
      <button class="brass">"Declare it"</button>
    </div>
    if @chosen is none and not @answer.is_blank() {
      <p class="not-listed">
        "That isn't on the list, so it will only stand if nobody challenges."
      </p>
    }
  </form>
}

// The host's list, and any invention that the phrasebook has made right for this word.
fn possible_meanings(room: Chamber, word: Str, listed: Listed) -> List<Text> {
  meanings = room.terms.meanings.map(meaning => Text(meaning))
  accepted = phrasebook_meaning(room, word) else return meanings
  if listed.has(accepted) { meanings } else { meanings + [accepted] }
}

// The choice that lights up. An older list may have both "kır" and "kir", which are now one
// meaning, so without the exact match, pressing the second would light up the first.
fn choice_for(answer: Str, choices: [Text]) -> Text? {
  choices.first_where(choice => choice == answer)
    else choices.first_where(choice => is_same_meaning(choice, answer))
}

// An earlier release could uphold Scotland's flag for a word that means England's, and that word is
// still known by the wrong flag. If Scotland's were then offered as an invention, the word would be
// shown beside a meaning that it doesn't have. Only the phrasebook can give a word an unlisted
// meaning, so this leaves out any other word that seems to have one.
fn trusted_glosses(room: Chamber, listed: Listed) -> List<Gloss> {
  room.known_words.filter(it => {
    phrasebook_meaning(room, it.word) is not none or listed.has(it.meaning)
  })
}
