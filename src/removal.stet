// Takes suppressed words out of a text.
import unicode
import ./characters { Punctuation }
import ./context { Context }
import ./credits { Origin, Piece }
import ./gaps { Gap }
import ./marks { without_marks }
import ./openings
import ./sentences
import ./words

// What a removal puts around a piece that stays. An `end` takes the place of the space after it.
data Seams { lead: Punctuation = "", end: Punctuation? = none }

// The other pieces keep their words and origins. Only the space and punctuation at each seam
// change.
pub fn without(pieces: [Piece], is_suppressed: fn(Origin) -> Bool) -> List<Piece> {
  claim result.map(piece => piece.origin)
    == pieces.map(piece => piece.origin).filter(origin => not is_suppressed(origin))

  claim every at, piece in pieces.filter(piece => not is_suppressed(piece.origin)) {
    is_intact(piece.text, result[at].text)
  }

  seams = seams_of(pieces.map(it => it.text[..]), pieces.map(it => is_suppressed(it.origin)))
  var kept = List<Piece>()
  spec var others: List<Piece> = []
  for done, piece in pieces {
    invariant others == pieces[..done].filter(piece => not is_suppressed(piece.origin))
    invariant kept.size == others.size
    invariant every at in 0..kept.size {
      kept[at].origin == others[at].origin and is_intact(others[at].text, kept[at].text)
    }

    if not is_suppressed(piece.origin) {
      kept.push(Piece { text: mended(piece.text, seams[done]), origin: piece.origin })
      spec others = others + [piece]
    }
  }

  kept
}

// All of `before` is still there, up to the space at its end, with only punctuation and space
// around it.
pub spec fn is_intact(before: [u8], after: [u8]) -> Bool {
  any lead: Punctuation, end: Punctuation, size: Size {
    size <= before.size
      and is_all_space(before[size..])
      and after == lead.bytes + before[..size] + end.bytes
  }
}

spec fn is_space(code: Int) -> Bool {
  code is 9..=13 | 0x20 | 0x85 | 0xa0 | 0x1680 | 0x2000..=0x200a | 0x2028 | 0x2029 | 0x202f | 0x205f
    | 0x3000
}

spec fn is_all_space(text: [u8]) -> Bool {
  is_utf8(text) and every code in utf8_chars(text) { is_space(code) }
}

fn mended(text: Str, seams: Seams) -> Text {
  claim is_intact(text, result)

  body = if seams.end is none { text } else { without_space(text) }
  end: Punctuation = seams.end else ""
  proof stays_intact(text.bytes, seams.lead, body.size, end)
  seams.lead + body + end
}

proof fn stays_intact(before: [u8], lead: Punctuation, size: Size, end: Punctuation) {
  require size <= before.size and is_all_space(before[size..])

  claim is_intact(before, lead.bytes + before[..size] + end.bytes)
}

fn seams_of(texts: [Str], is_suppressed: [Bool]) -> List<Seams> {
  var seams = List.filled(texts.size, Seams {})
  for gap in gaps.find(texts, is_suppressed) {
    (before, next) = (texts.get(gap.span.start - 1), texts.get(gap.span.end))
    seam = close_gap(texts.get(gap.span.start - 2) else "", before, gap, next)

    lead = if before is none {
      seam[..]
    } else if next is none {
      ""
    } else {
      openings.line_opening(seam) else ""
    }

    if before is not none {
      seams[gap.span.start - 1].end = seam[..seam.size - lead.size]
    }

    if next is not none { seams[gap.span.end].lead = lead }
  }

  seams
}

// Returns what stands between two pieces, in place of the first one's space and the gap after it.
fn close_gap(preceding: Str, before: Str?, gap: Gap, next: Str?) -> Text {
  // Footnote marks make no difference to the seam.
  body = without_marks(without_space(before else ""), Context.after(preceding))
  var seam = "", space = space_after(before else ""), rest = gap.lead[..]
  for at, cut in gap.cuts {
    if not rest.is_empty() {
      stays = space + rest
      seam.add(without_space(stays))
      space = space_after(stays)
    }

    removed = without_marks(cut.text, :after_space)
    follows_word = before is not none and seam.is_empty() and not space.contains("\n")
    if follows_word and can_take_stop(body, preceding) { seam = stop_in(removed) }

    is_last = next is none and at == gap.cuts.size - 1 and cut.rest.is_empty()

    // A table's bar, a heading's closing marks and raised digits keep the space that they had.
    is_closed =
      not cut.rest.is_empty() or (next?.chars.first() is some(c) and characters.is_raised_digit(c))
    if is_last or (follows_word and is_closed and not removed.contains("\n")) {
      space = space_after(removed)
    } else if before is not none or not seam.is_empty() {
      space = widest_space(space, removed, needs_any: follows_word and not body.ends_with("|"))
    }

    rest = cut.rest
  }

  closed = "{seam}{space}{rest}"
  is_touching = before is not none and not closed.chars.any(c => c.is_space())
  if is_touching and would_run_together("{body}{closed}", next else "") {
    closed + " "
  } else {
    closed
  }
}

// If the removed words finished a sentence that others began, it still needs their stop.
fn stop_in(removed: Str) -> Text { stop_at_end(sentences.rest_of_sentence(removed)) }

// A line or a paragraph that ended inside the removed words still ends. If `needs_any` and `space`
// is empty, any space among them will do.
fn widest_space(space: Str, removed: Str, needs_any: Bool) -> Text {
  var widest = copy space
  for word in words.split(removed, :after_space) {
    found = space_after(word.text)
    if (needs_any and widest.is_empty()) or found.count("\n") > widest.count("\n") {
      widest = found
    }
  }

  widest
}

// Quotes, brackets, raised digits and space may follow it.
fn stop_at_end(text: Str) -> Text {
  (closed, _) = unicode.split_suffix_where(text, c => {
    (characters.is_separator(c) and not characters.is_stop(c)) or characters.is_raised_digit(c)
  })

  unicode.split_suffix_where(closed, characters.is_stop).1
}

// It can if it ends in a word, or in a quote, a bracket or a sign that closes one. But raised
// digits may have a stop before them.
fn can_take_stop(text: Str, preceding: Str) -> Bool {
  last = words.split(text, Context.after(preceding)).last() else return false
  last.text[last.spelling.end..].chars.all(
    c => c is '"' | '\'' | '’' | '”' | '»' | ')' | ']' | '）' | '」' | '%'
  ) and not (last.role is :raised and stop_at_end(without_marks(preceding + text)) != "")
}

fn would_run_together(before: Str, next: Str) -> Bool {
  apart = words.count(before, :after_space) + words.count(next, :after_space)
  words.count("{before}{next}", :after_space) != apart
}

fn space_after(text: Str) -> Text {
  claim is_all_space(result) and text.ends_with(result)

  trailing(text, c => c.is_space())
}

fn without_space(text: Str) -> Str { text[..text.size - space_after(text).size] }

// A proof knows nothing of what `unicode.split_suffix_where` returns.
fn trailing(text: Str, is_wanted: fn(Char) -> Bool) -> Text {
  claim text.ends_with(result)
  claim every c in result.chars { is_wanted(c) }

  var tail = ""
  for c in text.chars {
    invariant _rest.size <= text.size and text.ends_with(tail + _rest)

    if is_wanted(c) { tail.push_char(c) } else { tail.clear() }
  }

  tail
}
