// Works out what stays of the lines that suppressed words are in. Hiding those words and removing
// them both go by this, so the lines read the same either way.
import unicode
import ./characters
import ./context { Context }
import ./openings
import ./spans { Span, runs_where }
import ./words

// `text` goes, and ends with the space after it. `rest` is the punctuation that stays after that.
pub data Cut { text: Text, rest: Text }

// A run of suppressed texts, at the positions in `span`. They're made up of `lead`, which stays,
// and then the `cuts`.
pub data Gap { span: Span, lead: Text, cuts: List<Cut> }

// `texts` are a whole edition's words, in runs of any length.
pub fn find(texts: [Str], is_suppressed: [Bool]) -> List<Gap> {
  var found = List<Gap>(), opener: Char? = none, done = 0
  for span in runs_where(is_suppressed) {
    for text in texts[done..span.start] { opener = opener_after(opener, text) }
    done = span.start

    text = texts[span.start..span.end].join("")
    cuts = if span.size() == texts.size {
      [Span { start: 0, end: text.size }]
    } else {
      cuts_in(text, opener, is_last: span.end == texts.size)
    }

    found.push(Gap {
      span,
      lead: text[..cuts.first()?.start else text.size],
      cuts: List.filled_by(cuts.size, at => Cut {
        text: text[cuts[at].start..cuts[at].end],
        rest: text[cuts[at].end..cuts.get(at + 1)?.start else text.size],
      }),
    })
  }

  found
}

// A line's opener is its first character that isn't a space. Returns that of the line which `text`
// ends in, given that of the one it begins in.
fn opener_after(opener: Char?, text: Str) -> Char? {
  (_, last_line) = text.cut_last('\n')
  if last_line is none and opener is not none { return opener }
  unicode.trim(last_line else text).chars.first()
}

// Returns the bytes of a gap's text that go. Only its first and last lines can keep a word.
fn cuts_in(text: Str, opener: Char?, is_last: Bool) -> List<Span> {
  var first = List<Span>(), lost: Span? = none, last = List<Span>(), start = 0
  for line in text.split('\n') {
    end = start + line.size
    is_whole = end < text.size or is_last
    if start == 0 and opener is not none {
      first = cuts_in_line(text, Span { start, end }, opener, is_whole)
    } else if not is_whole {
      from = Span { start: start + openings.lead_of(line).size, end }
      last = cuts_in_line(text, from, opener_after(none, line), is_whole)
    } else if not characters.is_punctuation(line) {
      // Any lines of punctuation between two that are lost go with them.
      lost = with_space_after(text, Span { start: lost?.start else start, end })
    }

    start = end + 1
  }

  // Lost lines are one cut with any words that go just before or after them.
  lines = lost else return first + last
  if first.last()?.end == some(lines.start) {
    first[first.size - 1].end = lines.end
  } else if last.first()?.start == some(lines.end) {
    last[0].start = lines.start
  } else {
    first.push(lines)
  }

  first + last
}

// `part` is in a line that keeps a word. A table's bars stay, and so does a cell with no word in
// it, and a heading's closing marks.
fn cuts_in_line(text: Str, part: Span, opener: Char?, ends_line: Bool) -> List<Span> {
  line = text[part.start..part.end]
  end = part.start + if ends_line { without_closing_marks(line, opener).size } else { line.size }
  var cuts = List<Span>(), start = part.start
  for at in part.start..=end {
    if at < end and not (text[at] == '|' and (opener is some('|') or is_spaced(text, at))) {
      continue
    }

    (_, cell) = unicode.split_prefix_where(text[start..at], c => c.is_space())
    context = if at == cell.size { :after_space } else { Context.after(text[..at - cell.size]) }
    if words.count(cell, context) > 0 {
      cuts.push(with_space_after(text, Span { start: at - cell.size, end: at }))
    }

    start = at + 1
  }

  cuts
}

// A bar that has no space beside it may be part of a link, as in "[[Hale|the mill]]".
fn is_spaced(text: Str, bar: Size) -> Bool {
  text[..bar].ends_with(" ") or text[bar + 1..].starts_with(" ")
}

// Leaves out the end of "== See also ==" or "## Today ##", but not that of "## C#".
fn without_closing_marks(line: Str, opener: Char?) -> Str {
  (title, marks) = unicode.split_suffix_where(line.trim_end(), c => some(c) == opener)
  if marks.starts_with("==") or (marks.starts_with("#") and title.ends_with(" ")) {
    title
  } else {
    line
  }
}

// It stops short of the next line's indentation.
fn with_space_after(text: Str, span: Span) -> Span {
  (space, _) = unicode.split_prefix_where(text[span.end..], c => c.is_space())
  (_, indentation) = space.cut_last('\n')
  Span { ..span, end: span.end + space.size - (indentation?.size else 0) }
}
