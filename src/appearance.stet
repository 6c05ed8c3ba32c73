// What a reader sees of a label or a name. They're printed as the caller gave them, but are always
// compared by this, since a reader can't tell "6 bis" from the same with a no-break space.

import unicode

pub fn is_unseen(c: Char) -> Bool { c.is_space() or unicode.is_default_ignorable(c) }

// Whether text could break the line that it's printed in, or change the order of what's shown.
pub fn is_disruptive(text: Str) -> Bool { text.chars.any(c => c.is_unsafe_to_print()) }

// Leaves out invisible characters, and spells each accent in one way. It doesn't use the
// compatibility forms, since section 3¹ isn't section 31.
pub fn visible(text: Str) -> Text {
  if text.is_ascii() { return text }

  var kept = ""
  for c in text.chars {
    if not unicode.is_default_ignorable(c) { kept.push_char(c) }
  }

  unicode.nfd(kept)
}

// The visible words, with one plain space between each two.
pub fn of(text: Str) -> Text {
  // Most labels are one plain word, and making an outline asks this of each.
  if text.bytes.all(byte => byte is '!'..='~') { return text }
  unicode.words(visible(text)).join(" ")
}
