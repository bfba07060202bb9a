// Finds footnote marks such as "[1]", which are punctuation of the word before them.
import unicode
import ./characters { kind_of }
import ./context { Context }
import ./signs

pub fn without_marks(text: Str, context: Context = :text_start) -> Text {
  replace_marks(text, context, filler: "")
}

// Puts plain punctuation of the same size in place of each mark, so the two texts' positions agree.
pub fn with_plain_marks(text: Str, context: Context) -> Text {
  replace_marks(text, context, filler: "]")
}

// Puts `filler` in place of each byte of each mark. A mark touches a word, that word's punctuation
// or another mark.
fn replace_marks(text: Str, context: Context, filler: Str) -> Text {
  if not text.has('[') { return text }

  var reader = signs.Reader(text, context)
  var replaced = "", done = 0, has_word = false, touches_word = false
  for (at, c) in unicode.char_indices(text) {
    if at < done { continue }
    reader.pass(c)
    if c.is_space() {
      touches_word = false
    } else if not touches_word {
      is_word = reader.is_word(at, kind_of(c))
      touches_word = is_word or (has_word and is_spaced_closer(c))
      has_word = has_word or is_word
    } else if c == '[' and mark_size(text[at..]) is some(size) {
      replaced.add(text[done..at])
      replaced.add(filler.repeat(size))
      done = at + size
    }
  }

  replaced + text[done..]
}

// These belong to the word before them even after a space, as in French or Hindi.
fn is_spaced_closer(c: Char) -> Bool { c is '.' | '!' | '?' | '।' | '؟' | ';' | ':' | '»' | '%' }

const longest_mark = "[citation needed]"

// Returns the size of the mark that `text` begins with.
fn mark_size(text: Str) -> Size? {
  (label, rest) = (try text.first_bytes(longest_mark.size).strip_prefix("[")).cut(']')
  number = label.trim_prefix("note ")
  is_mark = label == "citation needed"
    or (label.size == 1 and label[0] is 'a'..='z')
    or (1 <= number.size <= 3 and number.bytes.all(byte => byte.is_digit()))
  if is_mark and rest is not none { label.size + 2 } else { none }
}
