// Follows a meaning with the words that the user knows to have it.
import ../../share/glossary { Glossary }

pub view SpokenFor(glossary: Glossary, meaning: Str) {
  live words = glossary.words_for(meaning)

  if @words.is_empty() { return }
  " "
  <span class="spoken-for">{@words.join(", ")}</span>
}
