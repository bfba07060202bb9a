// What stands before a text that's only part of an edition.
import unicode

// A sign is a word only after a space, on a line that has a word before it. So part of an edition
// needs this to be read as it is in the whole, and a whole edition has `:text_start`.
pub type Context =
  | text_start
  | line_start
  | after_space  // A word comes earlier on the line, and a space straight before.
  | after_word   // A word or its punctuation comes straight before.

// `before` ends with a word's whole text, as `words.split` gives it, or is empty if no word does.
pub fn Context.after(before: Str) -> Context {
  if before.is_empty() { return :text_start }
  if before.ends_with("\n") { return :line_start }
  if ends_in_space(before) { :after_space } else { :after_word }
}

pub fn ends_in_space(text: Str) -> Bool {
  not unicode.split_suffix_where(text, c => c.is_space()).1.is_empty()
}

expect ["", "cat\n", "cat.\u{a0}", "猫。"].map(before => Context.after(before))
  == [:text_start, :line_start, :after_space, :after_word]
