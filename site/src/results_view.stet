// A summit that's over: who won, and what the words meant before the delegates got at them.
import fields
import icons { Icon }
import router
import extra/data_table
import ../../share/spelling { Listed }
import ../../src/chamber { Chamber, Results, Seat, Standing }
import ../../src/lobby
import ../../src/rematch
import ./flag { Flag }
import ./minutes { LatestRuling, Minutes }
import ./papers { Correction, Notes, Phrasebook }
import ./wording { and_list, departure, name_of, seat_of }

pub view Finale(room: Chamber, results: Results) {
  live winners = results.standings.filter(it => it.is_winner).map(it => name_of(room.seats, it.id))
  live is_adjourned = room.stage is :over(:adjourned)
  live listed = room.terms.listed()

  <title>{room.terms.title}</title>
  <hgroup>
    <h1>{room.terms.title}</h1>
    <p>
      match room.stage {
        :over(:adjourned) => "{room.host} ended the summit early."
        :over(:deserted) => "Too few delegates were left to go on."
        else => "The summit has concluded."
      }
    </p>
  </hgroup>
  <div class="desk">
    <div class="stack">
      if room.stage is :over(:completed) { <LatestRuling room={room}/> }
      <section class="finale baize">
        <Icon name={icons.award}/>
        <h2>
          match @winners.size {
            0 if @is_adjourned => "Nobody wins"
            0 if room.seats.any(seat => seat.was_put_out) => "Nobody is left at the table"
            0 => "Everyone walked out"
            1 => "{and_list(@winners)} wins"
            else => "{and_list(@winners)} share the win"
          }
        </h2>
        if @is_adjourned and @winners.is_empty() {
          <p>"{room.host} was in first place, but a host who ends a summit early can't win it."</p>
        }
        <ol class="standings">
          for standing in results.standings {
            <StandingRow
              standing={standing}
              seat={seat_of(room.seats, standing.id)}
              is_high_stakes={room.terms.is_high_stakes}
            />
          }
        </ol>
        <RematchButton room={room}/>
      </section>
      if not results.words.is_empty() {
        <Truth results={results} seats={room.seats} listed={@listed}/>
      }
    </div>
    <aside class="stack">
      <Phrasebook room={room}/>
      if not room.your_notes.is_empty() { <Notes notes={room.your_notes} listed={@listed}/> }
    </aside>
    <Minutes room={room}/>
  </div>
}

view RematchButton(room: Chamber) {
  if room.is_host {
    <button
      class="brass"
      on.click={
        code = await Server.rematch.call(room.code)
        router.push("/summits/{code}")
      }
    >
      if room.rematch_code is none { "Call a rematch" } else { "Go to the rematch" }
    </button>
  } else if room.rematch_code is some(code) {
    <button
      class="brass"
      on.click={
        await Server.lobby.take_seat(code)
        router.push("/summits/{code}")
      }
    >
      "Join the rematch"
    </button>
  }
}

view StandingRow(standing: Standing, seat: Seat, is_high_stakes: Bool) {
  <li class.winner={standing.is_winner}>
    <span class="place">
      if standing.place is some(place) { "{place}" } else { "–" }
    </span>
    <Flag nation={seat.nation}/>
    <div>
      <strong>{seat.name}</strong>
      <small>
        if seat.has_left { "{departure(seat)} · " }
        inventions = standing.inventions.with_noun("invention", "inventions")
        if not is_high_stakes {
          "{inventions} · "
        } else if standing.inventions == 0 {
          "{seat.reputation} from play, and no inventions · "
        } else {
          "{seat.reputation} from play, and {standing.prize} for {inventions} · "
        }
        "{standing.catches.with_noun("bluff", "bluffs")} caught"
      </small>
    </div>
    <span class="sr-only">"Reputation "</span>
    <b>"{standing.total}"</b>
  </li>
}

data TruthRow { word: Text, original: Text, now: Text?, payee: Text? }

TruthRow is fields.Fields

view Truth(results: Results, seats: List<Seat>, listed: Listed) {
  live rows = results.words.map(it => TruthRow {
    word: it.word,
    original: it.original,
    now: it.overruled_by,
    payee: it.payee_id.map(id => name_of(seats, id)),
  })

  live columns = [
    data_table.column("word", "Word", width: 130, cell_class: "word"),
    data_table.column("now", "Meaning", cell_class: "wrap"),
  ]
  live table =
    data_table.table(@rows, row => row.word, @columns, default_sort: "now", is_paged: false)

  <section class="truth card stack">
    <hgroup>
      <h2>"The interpreter has recovered"</h2>
      <p>"And would like a word about what you've done to the language."</p>
    </hgroup>
    <data_table.Table
      table={@table}
      label="Original meanings"
      cards={false}
      style.max-height="40rem"
    >
      view cell(row, field) {
        if field == "word" {
          {row.word}
        } else {
          <Correction original={row.original} overruled_by={row.now} listed={listed}/>
          if row.payee is some(name) { <small class="payee muted">" invented by {name}"</small> }
        }
      }
    </data_table.Table>
  </section>
}
