// What a delegate has in front of them: their own notes, the phrasebook and the list of meanings.
import fields
import icons { Icon }
import extra/data_table
import ../../share/glossary { Glossary }
import ../../share/spelling { Listed }
import ../../src/chamber { Chamber, Note }
import ./spoken_for { SpokenFor }
import ./unlisted_mark { UnlistedMark }
import ./wording { name_of }

pub view Notes(notes: List<Note>, listed: Listed) {
  <section class="notes card stack">
    <header class="row">
      <h2>"Your notes"</h2>
      <span class="badge danger end"><Icon name={icons.lock}/>"Your eyes only"</span>
    </header>
    <dl>
      for note in notes {
        <div>
          <dt class="word">{note.word}</dt>
          <dd>
            <Correction original={note.taught} overruled_by={note.overruled_by} listed={listed}/>
          </dd>
        </div>
      }
    </dl>
  </section>
}

// A meaning, which is struck out if the phrasebook has given its word another.
pub view Correction(original: Str, overruled_by: Text?, listed: Listed) {
  if overruled_by is some(meaning) {
    <del>{original}</del>
    <ins>" now {meaning}"<UnlistedMark listed={listed} answer={meaning}/></ins>
  } else {
    {original}
  }
}

data PhraseRow { word: Text, meaning: Text, author: Text }

PhraseRow is fields.Fields

pub view Phrasebook(room: Chamber) {
  live listed = room.terms.listed()
  live phrases = room.phrasebook.map(entry => PhraseRow {
    word: entry.word,
    meaning: entry.meaning,
    author: name_of(room.seats, entry.author_id),
  })

  live columns = [
    data_table.column("word", "Word", width: 130, cell_class: "word"),
    data_table.column("meaning", "Meaning", cell_class: "wrap"),
  ]
  live table = data_table.table(@phrases, phrase => phrase.word, @columns, is_paged: false)

  <section class="phrasebook card stack">
    <header class="row">
      <h2>"The phrasebook"</h2>
      <span class="badge end"><Icon name={icons.book_open}/>"Public"</span>
    </header>
    if @phrases.is_empty() {
      <p class="muted">
        "An answer that nobody challenges is written here, and overrules everyone's notes."
      </p>
    } else {
      <data_table.Table
        table={@table}
        label="The phrasebook"
        cards={false}
        style.max-height="30rem"
      >
        view cell(phrase, field) {
          if field == "word" {
            {phrase.word}
          } else {
            {phrase.meaning}
            <UnlistedMark listed={@listed} answer={phrase.meaning}/>
            <small class="author muted">" according to {phrase.author}"</small>
          }
        }
      </data_table.Table>
    }
  </section>
}

pub view MeaningList(room: Chamber) {
  live glossary = Glossary(room.known_words)

  <details class="card">
    <summary>"The {room.terms.meanings.size} meanings on the list"</summary>
    <ul class="tags">
      for meaning in room.terms.meanings {
        <li>
          <span class="meaning">{meaning}</span><SpokenFor glossary={@glossary} meaning={meaning}/>
        </li>
      }
    </ul>
  </details>
}
