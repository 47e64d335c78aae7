// The rules, as a new player needs them.
import icons { Icon }
import widgets/dialog

pub view HowToPlay() {
  <ol class="steps">
    <li>
      <h3>"Learn a few words"</h3>
      <p>
        "The host lists some everyday meanings, and each gets a nonsense word. You're taught four, in secret."
      </p>
    </li>
    <li>
      <h3>"Translate, or bluff"</h3>
      <p>
        "On your turn you're handed a word. Half the time you'll know it. Either way, say what it means."
      </p>
    </li>
    <li>
      <h3>"Accept, or challenge"</h3>
      <p>
        "Each challenger wins a point from a speaker who's wrong, and loses one to a speaker who's right. The best reputation wins."
      </p>
    </li>
    <li>
      <h3>"Rewrite the language"</h3>
      <p>
        "An answer that nobody challenges enters the phrasebook. That's what the word means now, whatever your notes say."
      </p>
    </li>
  </ol>
  <ul class="steps" aria-label="High stakes">
    <li>
      <h3>"High stakes: challenges are scarce"</h3>
      <p>
        "With High stakes on, you start with one challenge card. A challenge spends it, right or wrong, and you get it back when you're next handed a word. Until then, you can only accept."
      </p>
    </li>
    <li>
      <h3>"High stakes: inventions pay"</h3>
      <p>
        "With High stakes on, each phrasebook entry that differs from its word's original meaning at the end earns its author 2 reputation. Repeating an entry doesn't make it yours, but replacing it does."
      </p>
    </li>
  </ul>
}

pub view HowToPlayButton() {
  var is_open = false

  <button class="ghost small" on.click={@is_open = true}>
    <Icon name={icons.info}/>"How to play"
  </button>
  if @is_open {
    <dialog.Dialog aria-label="How to play" on.close={@is_open = false}>
      <div class="stack">
        // Focus on the button would open the dialog scrolled to its end.
        <h2 tabindex="-1" autofocus>"How to play"</h2>
        <HowToPlay/>
        <button on.click={@is_open = false}>"Back to the table"</button>
      </div>
    </dialog.Dialog>
  }
}
