// The rules, as a new player needs them.
import icons { Icon }
import widgets/dialog

pub view HowToPlay() {
  <ol class="steps">
    <li>
      <h3>"Learn a few words"</h3>
      <p>
        "The host lists some everyday meanings, and each gets a nonsense word. You're taught four, in secret."
      </p>
    </li>
    <li>
      <h3>"Translate, or bluff"</h3>
      <p>
        "On your turn you're handed a word. Half the time you'll know it. Either way, say what it means."
      </p>
    </li>
    <li>
      <h3>"Accept, or challenge"</h3>
      <p>
        "Each challenger wins a point from a speaker who's wrong, and loses one to a speaker who's right. The best reputation wins."
      </p>
    </li>
    <li>
      <h3>"Rewrite the language"</h3>
      <p>
        "An answer that nobody challenges enters the phrasebook. That's what the word means now, whatever your notes say."
      </p>
    </li>
  </ol>
}

pub view HowToPlayButton() {
  var is_open = false

  <button class="ghost small" on.click={@is_open = true}>
    <Icon name={icons.info}/>"How to play"
  </button>
  if @is_open {
    <dialog.Dialog aria-label="How to play" on.close={@is_open = false}>
      <div class="stack">
        <h2>"How to play"</h2>
        <HowToPlay/>
        <button on.click={@is_open = false}>"Back to the table"</button>
      </div>
    </dialog.Dialog>
  }
}
