// Decides whether a sign such as "€" or "&" is a word by itself, or only punctuation.
import unicode
import ./characters { CharKind, is_in_word, is_invisible, kind_of }
import ./context { Context, ends_in_space }

// Follows a text from its start, since that depends on what the sign's line has had so far.
pub type Reader { text: Str, context: Context, line_has_word: Bool }

pub fn Reader.new(text: Str, context: Context) -> Reader {
  Reader { text, context, line_has_word: context is :after_space | :after_word }
}

// Call this with each character in turn. Those that only go on with a word may be left out.
pub fn Reader.pass(edit self, c: Char) {
  @line_has_word = c != '\n' and (@line_has_word or is_in_word(c))
}

// Returns whether the character that was just passed, at byte `at`, is a word or a letter of one.
pub fn Reader.is_word(self, at: Size, kind: CharKind) -> Bool {
  match kind {
    :letter | :whole_word => true
    :sign => @line_has_word and @follows_space(at) and is_single(@text[at..])
    :attachment | :separator => false
  }
}

fn Reader.follows_space(self, at: Size) -> Bool {
  (before, _) = unicode.split_suffix_where(@text[..at], is_invisible)
  if before.is_empty() { @context is :after_space } else { ends_in_space(before) }
}

// Returns whether the sign that `text` begins with has no letter, digit or other sign straight
// after it.
fn is_single(text: Str) -> Bool {
  for (at, c) in unicode.char_indices(text) {
    if at > 0 and kind_of(c) is not :attachment {
      return kind_of(c) is not :letter | :sign and not unicode.is_letter(c)
    }
  }

  true
}
