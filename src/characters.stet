// What part each character can play in a word, whatever stands around it.
import unicode

// A `:whole_word` is a symbol, or a character of a script that's written without spaces. An
// `:attachment` is an accent or an invisible character, and belongs to what it follows. A `:sign`
// is a separator, unless it stands alone.
pub type CharKind = letter | whole_word | attachment | sign | separator

pub fn kind_of(c: Char) -> CharKind {
  if c is 'a'..='z' | 'A'..='Z' | '0'..='9' { return :letter }
  if is_invisible(c) { return :attachment }
  if c is '$' | '&' | '+' | '<' | '=' | '>' | '~' { return :sign }
  if Int(c) < 128 { return :separator }

  match unicode.category(c) {
    :nonspacing_mark | :spacing_mark | :enclosing_mark => :attachment
    _ if c is 'ﾞ' | 'ﾟ' => :attachment  // Unicode lists these half-width accents as letters.
    :other_symbol | :private_use | :unassigned => :whole_word
    :currency_symbol | :math_symbol => :sign
    :decimal_number | :letter_number | :other_number => :letter
    _ if not unicode.is_letter(c) => :separator
    _ if unicode.script(c) is :han | :hiragana | :katakana | :thai | :lao | :khmer | :myanmar =>
      :whole_word
    else => :letter
  }
}

// Unicode's own list leaves out the control characters, and three that mark annotations.
pub fn is_invisible(c: Char) -> Bool {
  match Int(c) {
    0x20..=0x7e => false
    0..=0x1f | 0x7f..=0x9f => not c.is_space()
    0xfff9..=0xfffb => true
    else => unicode.is_default_ignorable(c)
  }
}

// Punctuation and space, which stand between words.
pub fn is_separator(c: Char) -> Bool { kind_of(c) is :separator | :sign }

pub fn is_in_word(c: Char) -> Bool { kind_of(c) is :letter | :whole_word }

// Returns whether a text has no letter, digit or symbol.
pub fn is_punctuation(text: Str) -> Bool { text.chars.all(c => not is_in_word(c)) }

pub type Punctuation = Text where is_punctuation(it)

pub fn is_stop(c: Char) -> Bool { c is '.' | '!' | '?' | '।' | '؟' | '。' | '！' | '？' }

pub fn is_raised_digit(c: Char) -> Bool { c is '⁰' | '¹' | '²' | '³' | '⁴'..='⁹' }
