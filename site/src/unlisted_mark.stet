// Follows an answer that isn't one of the listed meanings, however much it looks like one.
import icons { Icon }
import ../../share/spelling { Listed }

// An answer is only ever drawn as plain text, so nothing that's typed can have this badge or icon.
pub view UnlistedMark(listed: Listed, answer: Str) {
  if listed.has(answer) { return }
  " "
  <span class="unlisted"><Icon name={icons.list_x}/>"not on the list"</span>
}
