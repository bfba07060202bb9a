// Splits a text into the words that are traced.
import unicode
import ./characters { is_invisible, is_punctuation, is_raised_digit, is_stop, kind_of }
import ./context { Context }
import ./marks { with_plain_marks }
import ./openings { opening_size }
import ./signs
import ./spans { Span }

// `text` is the word as it was written, with its punctuation, its footnote marks and the space
// after it. A line's first word has whatever begins that line. `key` is what it's recognized by,
// and is the same whatever its case, punctuation and marks. `spelling` is where its letters are in
// `text`.
pub data Word {
  text: Text,
  spelling: Span,
  key: Text,
  length: Quarters,
  role: Role,
  ending: Ending,
}

// A `:title` is one such as "Dr", or a single capital letter. `:raised` is digits such as "¹".
pub type Role = plain | sign | title | number | raised

// What follows a word's letters. A `:wide_stop` is one such as "。", which needs no space after it.
pub type Ending = touching | space | touching_stop | wide_stop | spaced_stop | line

// How much a word adds to a passage, in quarters of an ordinary word.
pub type Quarters = Int where 1 <= it <= 4

pub spec fn bytes_of(words: [Word]) -> [u8] { words.flat_map(word => word.text.bytes) }

// Joining the words' texts gives `text` back. So a text of punctuation alone is one word.
//
// Here and below, leave `context` out only for a whole edition or its beginning.
pub fn split(text: Str, context: Context = :text_start) -> List<Word> {
  claim bytes_of(result) == text

  plain = with_plain_marks(text, context)
  spellings = find_spellings(plain, context)
  if spellings.is_empty() and not text.is_empty() {
    return [
      Word {
        text,
        spelling: Span { start: 0, end: 0 },
        key: "",
        length: 4,
        role: :plain,
        ending: :touching,
      },
    ]
  }

  var words = List<Word>(), start = 0
  for index, spelling in spellings {
    invariant 0 <= start <= text.size and bytes_of(words) == text[..start]

    end = if spellings.get(index + 1) is some(next) {
      gap = Span { start: spelling.end, end: next.start }
      next.start - opening_size(text[gap.start..gap.end], plain[gap.start..gap.end])
    } else {
      text.size
    }

    key = key_of(text[spelling.start..spelling.end])
    length = length_of(key)
    words.push(Word {
      text: text[start..end],
      spelling: Span { start: spelling.start - start, end: spelling.end - start },
      key,
      length,
      role: role_of(text[spelling.start..spelling.end], key),
      ending: ending_of(plain[spelling.end..end]),
    })

    start = end
  }

  words
}

// Punctuation alone counts as no word. This is much quicker than `split`, since it makes no keys.
pub fn count(text: Str, context: Context = :text_start) -> Int {
  find_spellings(with_plain_marks(text, context), context).size
}

// Returns the text of the first `wanted` words, without splitting the rest.
pub fn beginning(text: Str, wanted: Size, context: Context = :text_start) -> Text {
  // It takes the next word to show whose the punctuation before it is.
  next = find_spellings(with_plain_marks(text, context), context, most: wanted + 1).get(wanted)
  split(text[..next?.end else text.size], context)
    .first_items(wanted)
    .map(word => word.text)
    .join("")
}

// Returns the bytes that each word's letters take up.
fn find_spellings(text: Str, context: Context, most: Size? = none) -> List<Span> {
  var spellings = List<Span>(), is_open = false, reader = signs.Reader(text, context)
  for (at, c) in unicode.char_indices(text) {
    kind = kind_of(c)
    end = at + c.utf8_size()
    continues = spellings.last() is some(last) and match kind {
      :letter => is_open and (last.end == at or is_joiner(text[last.end..at], c))
      :attachment => last.end == at
      :whole_word | :sign | :separator => false
    }

    if continues {
      spellings[spellings.size - 1].end = end
      continue
    }

    reader.pass(c)
    if reader.is_word(at, kind) {
      if most == some(spellings.size) { break }
      spellings.push(Span { start: at, end })
      is_open = kind is :letter
    }
  }

  spellings
}

// "Don't" and "3.14" are one word each.
fn is_joiner(between: Str, next: Char) -> Bool {
  (mark, _) = unicode.split_suffix_where(between, is_invisible)
  mark is "'" | "’" or (mark is "." | "," and next.is_digit())
}

fn key_of(spelling: Str) -> Text {
  if spelling.bytes.all(byte => byte is ' '..='~') { return spelling.lower_ascii() }

  var visible = ""
  for c in spelling.chars {
    if not is_invisible(c) {
      visible.push_char(if c == '’' { '\'' } else { c })
    }
  }

  unicode.name_key(unicode.nfkc(visible))
}

// It goes by the key, so that every way of writing a word has one length. A key may have several
// letters, but it's never longer than a word.
fn length_of(key: Str) -> Quarters {
  if key.bytes.is_ascii() { return 4 }

  var quarters = 0
  for c in key.chars { quarters += quarters_in(c) }
  quarters.clamp(1, 4)
}

fn quarters_in(c: Char) -> Int {
  if kind_of(c) is :attachment { return 0 }

  match unicode.script(c) {
    :han | :hiragana | :katakana => 2
    :thai | :lao | :khmer | :myanmar if unicode.is_letter(c) => 1
    _ if c is 'ー' | '〆' | '〼' | '〱'..='〵' => 2  // These are Japanese, but of no one script.
    else => 4
  }
}

fn role_of(spelling: Str, key: Str) -> Role {
  if spelling.chars.first() is some(c) and kind_of(c) is :sign { return :sign }
  if key is "dr" | "mr" | "mrs" | "ms" | "prof" | "rev" | "st" | "mt" { return :title }
  if key.chars.all(c => unicode.is_digit(c) or c is '.' | ',') {
    return if spelling.chars.all(c => is_raised_digit(c) or is_invisible(c)) {
      :raised
    } else {
      :number
    }
  }

  (letter, rest) = unicode.split_prefix_where(spelling, unicode.is_upper)
  if letter.char_count() == 1 and is_punctuation(rest) { :title } else { :plain }
}

// `tail` is the punctuation and space that follow a word's letters.
fn ending_of(tail: Str) -> Ending {
  var ending = Ending.touching
  for c in tail.chars {
    if c == '\n' { return :line }
    ending = match ending {
      :touching_stop | :wide_stop if c.is_space() => :spaced_stop
      :touching if c.is_space() => :space
      :touching | :space | :touching_stop if c is '。' | '！' | '？' => :wide_stop
      :touching | :space if is_stop(c) => :touching_stop
      else => ending
    }
  }

  ending
}
