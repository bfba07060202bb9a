// The punctuation that comes before a word: what begins its line, or opens its quotation.
import unicode
import ./characters { is_in_word, is_stop }

// Returns how much of the punctuation `between` two words goes with the second. That's whatever
// begins its line, opens a quotation or touches just that word, but never a mark. `plain` is the
// same with its marks replaced.
pub fn opening_size(between: Str, plain: Str) -> Size {
  if plain.size <= 1 and plain is "" | " " | "\n" { return 0 }

  (spaced, touching) = unicode.split_suffix_where(plain, c => not sets_apart(c))
  openings: List<Str> = if line_opening(plain) is some(line) {
    [line]
  } else {
    [from_opening_quote(plain), if spaced.is_empty() { "" } else { touching }]
  }

  var size = 0
  for opening in openings {
    if between.ends_with(opening) { size = max(size, opening.size) }
  }

  size
}

// Returns the end of the punctuation `between` two words, if it begins the second one's line.
pub fn line_opening(between: Str) -> Str? { between.cut_last('\n').1 }

// A table's cells need no space between them.
fn sets_apart(c: Char) -> Bool { c.is_space() or c == '|' }

// Returns the end of some punctuation, from any mark that opens a quotation of the next word.
fn from_opening_quote(between: Str) -> Str {
  (before_dots, _) = unicode.split_suffix_where(between, c => c == '.')
  (closed, _) =
    unicode.split_suffix_where(before_dots, c => not is_stop(c) and not is_closing_quote(c))
  (spaced, _) = unicode.split_suffix_where(between, c => not sets_apart(c))
  var follows_space = false
  for (at, c) in unicode.char_indices(between) {
    // German closes a quotation with the same marks, as in "„Faust“ ist" and "»Faust«-Ausgabe".
    is_placed = follows_space or (at >= spaced.size and not between.ends_with("-"))
    if at >= closed.size and is_opening_quote(c) and is_placed { return between[at..] }
    follows_space = sets_apart(c)
  }

  ""
}

fn is_opening_quote(c: Char) -> Bool {
  c is '«' | '‹' | '“' | '‘' | '„' | '‚' | '「' | '『' | '｢' | '\u{301d}' | '《' | '〈' | '﹁'
    | '﹃'
}

fn is_closing_quote(c: Char) -> Bool {
  c is '»' | '›' | '”' | '’' | '」' | '』' | '｣' | '\u{301e}' | '\u{301f}' | '》' | '〉' | '﹂'
    | '﹄'
}

// Returns what begins a line and isn't its first word's own, such as "## " or "- ". That's the
// spaced punctuation before any quotation, and a bullet or a heading's marks even with no space.
pub fn lead_of(line: Str) -> Str {
  (opening, _) = unicode.split_prefix_where(line, c => {
    not is_in_word(c) and not is_opening_quote(c) and c is not '"' | '\''
  })

  (spaced, touching) = unicode.split_suffix_where(opening, c => not c.is_space())
  (marks, _) = unicode.split_prefix_where(touching, c => c is '•' | '‣' | '・' | '=')
  line[..spaced.size + if marks == "=" { 0 } else { marks.size }]
}
