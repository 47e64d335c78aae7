// What a visitor sees: the idea of the game, beside the form to sign in.
import ./how_to_play { HowToPlay }
import ./sign_in { SignInForm }

pub view Welcome() {
  <main class="page">
    <div class="hero baize halves">
      <div class="stack">
        <p class="eyebrow">"A bluffing game for two to eight"</p>
        <h1>"The Interpreter Is Ill"</h1>
        <p class="pitch">
          "The summit goes ahead anyway. You know four words of the language, and whatever you get away with becomes true."
        </p>
        <p class="specimen"><i>"snorvelak"</i> <del>"good morning"</del> <ins>"a wet sock"</ins></p>
      </div>
      <SignInForm/>
    </div>
    <HowToPlay/>
  </main>
}
