// Splits a text into the words that are traced.
import unicode
import ./characters { is_in_word, is_invisible, is_punctuation, is_raised_digit, is_stop, kind_of }
import ./openings { opening_size }
import ./spans { Span }

// `text` is the word as it was written, with its punctuation, its footnote marks and the space
// after it. A line's first word has whatever begins that line. `key` is what it's recognized by,
// and is the same whatever its case, punctuation and marks. `spelling` is where its letters are in
// `text`.
pub data Word {
  text: Text,
  spelling: Span,
  key: Text,
  length: Quarters,
  role: Role,
  ending: Ending,
}

// A `:title` is one such as "Dr", or a single capital letter. `:raised` is digits such as "¹".
pub type Role = plain | sign | title | number | raised

// What follows a word's letters. A `:wide_stop` is one such as "。", which needs no space after it.
pub type Ending = touching | space | touching_stop | wide_stop | spaced_stop | line

// How much a word adds to a passage, in quarters of an ordinary word.
pub type Quarters = Int where 1 <= it <= 4

pub spec fn bytes_of(words: [Word]) -> [u8] { words.flat_map(word => word.text.bytes) }

// Any word will do as `preceding`, for a text that's known to start in the middle of a line.
pub const any_word = "x "

// Joining the words' texts gives `text` back. So a text of punctuation alone is one word.
//
// Whether a sign is a word depends on its line. So for part of a text, pass the word `preceding`
// it.
pub fn split(text: Str, preceding: Str = "") -> List<Word> {
  claim bytes_of(result) == text

  // Each mark is read as plain punctuation of the same size, so the two texts' positions agree.
  plain = replace_marks(text, preceding, filler: "]")
  spellings = find_spellings(plain, preceding)
  if spellings.is_empty() and not text.is_empty() {
    return [
      Word {
        text,
        spelling: Span { start: 0, end: 0 },
        key: "",
        length: 4,
        role: :plain,
        ending: :touching,
      },
    ]
  }

  var words = List<Word>(), start = 0
  for index, spelling in spellings {
    invariant 0 <= start <= text.size and bytes_of(words) == text[..start]

    end = if spellings.get(index + 1) is some(next) {
      gap = Span { start: spelling.end, end: next.start }
      next.start - opening_size(text[gap.start..gap.end], plain[gap.start..gap.end])
    } else {
      text.size
    }

    key = key_of(text[spelling.start..spelling.end])
    length = length_of(key)
    words.push(Word {
      text: text[start..end],
      spelling: Span { start: spelling.start - start, end: spelling.end - start },
      key,
      length,
      role: role_of(text[spelling.start..spelling.end], key),
      ending: ending_of(plain[spelling.end..end]),
    })

    start = end
  }

  words
}

// Punctuation alone counts as no word. This is much quicker than `split`, since it makes no keys.
pub fn count(text: Str, preceding: Str = "") -> Int {
  find_spellings(replace_marks(text, preceding, filler: "]"), preceding).size
}

// Returns the text of the first `wanted` words, without splitting the rest.
pub fn beginning(text: Str, wanted: Size, preceding: Str = "") -> Text {
  // It takes the next word to show whose the punctuation before it is.
  next = find_spellings(replace_marks(text, preceding, filler: "]"), preceding, most: wanted + 1)
    .get(wanted)
  split(text[..next?.end else text.size], preceding)
    .first_items(wanted)
    .map(word => word.text)
    .join("")
}

// Returns whether the sign at `at` has a space before it, and no letter, digit or other sign
// straight after it. It's then a word, if its line has one before it.
fn stands_alone(text: Str, at: Size, preceding: Str) -> Bool {
  (before, _) = unicode.split_suffix_where(text[..at], is_invisible)
  if not ends_in_space(if before.is_empty() { preceding } else { before }) { return false }
  for (offset, c) in unicode.char_indices(text[at..]) {
    if offset > 0 and kind_of(c) is not :attachment {
      return kind_of(c) is not :letter | :sign and not unicode.is_letter(c)
    }
  }

  true
}

fn ends_in_space(text: Str) -> Bool {
  not unicode.split_suffix_where(text, c => c.is_space()).1.is_empty()
}

fn is_mid_line(preceding: Str) -> Bool {
  not preceding.is_empty() and not preceding.ends_with("\n")
}

pub fn without_marks(text: Str, preceding: Str = "") -> Text {
  replace_marks(text, preceding, filler: "")
}

// Puts `filler` in place of each byte of each footnote mark. A mark touches a word, that word's
// punctuation or another mark.
fn replace_marks(text: Str, preceding: Str, filler: Str) -> Text {
  if not text.has('[') { return text }

  var replaced = "", done = 0, has_word = false, touches_word = false
  var line_has_word = is_mid_line(preceding)
  for (at, c) in unicode.char_indices(text) {
    if at < done { continue }
    line_has_word = line_has_word or is_in_word(c)
    if c.is_space() {
      touches_word = false
      if c == '\n' { line_has_word = false }
    } else if not touches_word {
      is_word = is_in_word(c)
        or (line_has_word and kind_of(c) is :sign and stands_alone(text, at, preceding))
      touches_word = is_word or (has_word and is_spaced_closer(c))
      has_word = has_word or is_word
    } else if c == '[' and mark_size(text[at..]) is some(size) {
      replaced.add(text[done..at])
      replaced.add(filler.repeat(size))
      done = at + size
    }
  }

  replaced + text[done..]
}

// These belong to the word before them even after a space, as in French or Hindi.
fn is_spaced_closer(c: Char) -> Bool { c is '.' | '!' | '?' | '।' | '؟' | ';' | ':' | '»' | '%' }

const longest_mark = "[citation needed]"

// Returns the size of the mark that `text` begins with.
fn mark_size(text: Str) -> Size? {
  (label, rest) = (try text.first_bytes(longest_mark.size).strip_prefix("[")).cut(']')
  number = label.trim_prefix("note ")
  is_mark = label == "citation needed"
    or (label.size == 1 and label[0] is 'a'..='z')
    or (1 <= number.size <= 3 and number.bytes.all(byte => byte.is_digit()))
  if is_mark and rest is not none { label.size + 2 } else { none }
}

// Returns the bytes that each word's letters take up.
fn find_spellings(text: Str, preceding: Str, most: Size? = none) -> List<Span> {
  var spellings = List<Span>(), is_open = false, line_has_word = is_mid_line(preceding)
  for (at, c) in unicode.char_indices(text) {
    kind = kind_of(c)
    end = at + c.utf8_size()
    continues = spellings.last() is some(last) and match kind {
      :letter => is_open and (last.end == at or is_joiner(text[last.end..at], c))
      :attachment => last.end == at
      :whole_word | :sign | :separator => false
    }

    if continues {
      spellings[spellings.size - 1].end = end
    } else if kind is :letter | :whole_word
        or (kind is :sign and line_has_word and stands_alone(text, at, preceding)) {
      if most == some(spellings.size) { break }
      spellings.push(Span { start: at, end })
      (is_open, line_has_word) = (kind is :letter, true)
    } else if c == '\n' {
      line_has_word = false
    }
  }

  spellings
}

// "Don't" and "3.14" are one word each.
fn is_joiner(between: Str, next: Char) -> Bool {
  (mark, _) = unicode.split_suffix_where(between, is_invisible)
  mark is "'" | "’" or (mark is "." | "," and next.is_digit())
}

fn key_of(spelling: Str) -> Text {
  if spelling.bytes.all(byte => byte is ' '..='~') { return spelling.lower_ascii() }

  var visible = ""
  for c in spelling.chars {
    if not is_invisible(c) {
      visible.push_char(if c == '’' { '\'' } else { c })
    }
  }

  unicode.name_key(unicode.nfkc(visible))
}

// It goes by the key, so that every way of writing a word has one length. A key may have several
// letters, but it's never longer than a word.
fn length_of(key: Str) -> Quarters {
  if key.bytes.is_ascii() { return 4 }

  var quarters = 0
  for c in key.chars { quarters += quarters_in(c) }
  quarters.clamp(1, 4)
}

fn quarters_in(c: Char) -> Int {
  if kind_of(c) is :attachment { return 0 }

  match unicode.script(c) {
    :han | :hiragana | :katakana => 2
    :thai | :lao | :khmer | :myanmar if unicode.is_letter(c) => 1
    _ if c is 'ー' | '〆' | '〼' | '〱'..='〵' => 2  // These are Japanese, but of no one script.
    else => 4
  }
}

fn role_of(spelling: Str, key: Str) -> Role {
  if spelling.chars.first() is some(c) and kind_of(c) is :sign { return :sign }
  if key is "dr" | "mr" | "mrs" | "ms" | "prof" | "rev" | "st" | "mt" { return :title }
  if key.chars.all(c => unicode.is_digit(c) or c is '.' | ',') {
    return if spelling.chars.all(c => is_raised_digit(c) or is_invisible(c)) {
      :raised
    } else {
      :number
    }
  }

  (letter, rest) = unicode.split_prefix_where(spelling, unicode.is_upper)
  if letter.char_count() == 1 and is_punctuation(rest) { :title } else { :plain }
}

// `tail` is the punctuation and space that follow a word's letters.
fn ending_of(tail: Str) -> Ending {
  var ending = Ending.touching
  for c in tail.chars {
    if c == '\n' { return :line }
    ending = match ending {
      :touching_stop | :wide_stop if c.is_space() => :spaced_stop
      :touching if c.is_space() => :space
      :touching | :space | :touching_stop if c is '。' | '！' | '？' => :wide_stop
      :touching | :space if is_stop(c) => :touching_stop
      else => ending
    }
  }

  ending
}
