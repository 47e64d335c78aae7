// Follows an answer that isn't one of the listed meanings, however much it looks like one.
import icons { Icon }
import ../../share/terms { Terms }

// An answer is only ever drawn as plain text, so nothing that's typed can have this badge or icon.
pub view UnlistedMark(terms: Terms, answer: Str) {
  if terms.lists(answer) { return }
  " "
  <span class="unlisted"><Icon name={icons.list_x}/>"not on the list"</span>
}
