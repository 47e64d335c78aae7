// `all_distinct` is only for proofs, and the store's rules have to run too.
pub fn has_no_repeats(texts: [Text]) -> Bool {
  claim result == texts.all_distinct(it => it)

  for at, text in texts {
    invariant texts[..at].all_distinct(it => it)

    if texts[..at].has(text) { return false }
  }

  true
}
