// The emoji that are made from a black flag and invisible tags.

pub const plain_flag: Text = "\u{1f3f4}"
pub const england: Text = plain_flag + tags("gbeng")
pub const scotland: Text = plain_flag + tags("gbsct")
pub const wales: Text = plain_flag + tags("gbwls")

// The invisible tags that spell this code, and the one that ends them.
pub fn tags(code: Str) -> Text {
  code.char_list().map(it => "{Char(0xe0000 + u32(it))}").join("") + "\u{e007f}"
}
