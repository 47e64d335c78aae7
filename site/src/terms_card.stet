// A summit's terms, which its host can change until it begins.
import editing { Draft }
import ../../src/chamber { Chamber }
import ../../src/lobby
import ./stakes_badge { StakesBadge }
import ./terms_fields { TermsFields }

pub view TermsCard(room: Chamber, edit is_editing: Bool) {
  <section class="card stack">
    <header class="row">
      <h2>"On the agenda"</h2>
      if room.is_host and not @is_editing {
        <button class="ghost small end" on.click={@is_editing = true}>"Change"</button>
      }
    </header>
    if @is_editing {
      <TermsEditor room={room} on.close={@is_editing = false}/>
    } else {
      <p><StakesBadge is_high_stakes={room.terms.is_high_stakes}/></p>
      <p class="muted">
        "{room.terms.rounds.with_noun("round", "rounds")}, with a word for each of these {room.terms.meanings.size} meanings."
      </p>
      <ul class="tags">
        for meaning in room.terms.meanings { <li>{meaning}</li> }
      </ul>
    }
  </section>
}

view TermsEditor(room: Chamber, on.close) {
  var draft = Draft.of(room.terms.as_typed())

  <form
    edits={edit @draft}
    key={room.code}
    on.submit={
      await Server.lobby.change_terms(room.code, form)
      on.close()
    }
  >
    <TermsFields draft={edit @draft}/>
    <footer>
      <button class="primary">"Save"</button>
      <button type="button" class="ghost" on.click={on.close()}>"Cancel"</button>
    </footer>
  </form>
}
