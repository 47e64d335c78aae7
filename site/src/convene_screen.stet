// Where a host sets up a new summit.
import editing { Draft }
import router
import ../../share/terms { TypedTerms }
import ../../src/summits
import ./layout { Shell }
import ./terms_fields { TermsFields }

view ConveneScreen() at "/convene" in Shell {
  var draft = Draft<TypedTerms>.blank().preset((edit new) => new.is_high_stakes.set(true))

  <title>"Host a summit"</title>
  <div class="sheet stack">
    <hgroup>
      <h1>"Host a summit"</h1>
      <p>
        "You supply the meanings, and we make up the words. You won't know which is which, so you can play too."
      </p>
    </hgroup>
    <form
      class="card"
      edits={edit @draft}
      key={1}
      on.submit={
        code = await Server.summits.convene(form)
        router.push("/summits/{code}")
      }
    >
      <TermsFields draft={edit @draft}/>
      <footer>
        <button class="primary">"Convene"</button>
        <button type="button" class="ghost" on.click={router.push("/")}>"Cancel"</button>
      </footer>
    </form>
  </div>
}
