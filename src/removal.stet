// Takes suppressed words out of a text.
import unicode
import ./credits { Origin, Piece }
import ./words

// The other pieces keep their words and origins. Only the space and the stop at each seam change.
pub fn without(pieces: [Piece], is_suppressed: fn(Origin) -> Bool) -> List<Piece> {
  claim result.map(piece => piece.origin)
    == pieces.map(piece => piece.origin).filter(origin => not is_suppressed(origin))

  claim every at, piece in pieces.filter(piece => not is_suppressed(piece.origin)) {
    is_intact(piece.text, result[at].text)
  }

  var kept = List<Piece>(), removed = ""
  spec var others: List<Piece> = []
  for done, piece in pieces {
    invariant others == pieces[..done].filter(piece => not is_suppressed(piece.origin))
    invariant kept.size == others.size
    invariant every at in 0..kept.size {
      kept[at].origin == others[at].origin and is_intact(others[at].text, kept[at].text)
    }

    invariant kept.is_empty() or kept[kept.size - 1].text == others[kept.size - 1].text

    if is_suppressed(piece.origin) {
      removed.add(piece.text)
    } else {
      mend_seam(edit kept, replace(edit removed, ""), piece.text)
      kept.push(piece)
      spec others = others + [piece]
    }
  }

  mend_seam(edit kept, removed, "")
  kept
}

// All of `before` is still there, up to the space at its end, and only stops and space follow it.
pub spec fn is_intact(before: [u8], after: [u8]) -> Bool {
  before == after or any size in 0..=min(before.size, after.size) {
    after[..size] == before[..size]
      and is_all_space(before[size..])
      and is_stops_and_space(after[size..])
  }
}

spec fn is_space(code: Int) -> Bool {
  code is 9..=13 | 0x20 | 0x85 | 0xa0 | 0x1680 | 0x2000..=0x200a | 0x2028 | 0x2029 | 0x202f | 0x205f
    | 0x3000
}

spec fn is_all_space(text: [u8]) -> Bool {
  is_utf8(text) and every code in utf8_chars(text) { is_space(code) }
}

spec fn is_stops_and_space(text: [u8]) -> Bool {
  is_utf8(text) and every code in utf8_chars(text) {
    is_space(code) or code is 0x2e | 0x21 | 0x3f | 0x61f | 0x964 | 0x3002 | 0xff01 | 0xff1f
  }
}

fn mend_seam(edit kept: List<Piece>, removed: Str, next: Str) {
  if removed.is_empty() or kept.is_empty() { return }
  kept[kept.size - 1].text = close_gap(kept[kept.size - 1].text, removed, next)
}

// Returns what `before` becomes once `removed` no longer stands between it and `next`.
fn close_gap(before: Str, removed: Str, next: Str) -> Text {
  claim is_intact(before, result)

  space = space_after(before)
  body = before[..before.size - space.size]

  // Footnote marks make no difference to the seam.
  (plain_body, plain_removed) = (words.without_marks(body), words.without_marks(removed))
  removed_words = words.split(plain_removed)

  // If the removed words finished a sentence that `before` began, it still needs their stop.
  closing = removed_words.first_where(word => word.ends_sentence)?.text else plain_removed
  stop = stops_after(without_closers(closing))
  is_unfinished = not space.contains("\n") and can_take_stop(plain_body)
  ending = if is_unfinished { stop } else { "" }

  // So does a paragraph.
  var gap = copy space
  for word in removed_words {
    if gap.is_empty() or space_after(word.text).count("\n") > gap.count("\n") {
      gap = space_after(word.text)
    }
  }

  if next.is_empty() { gap = space_after(removed) }
  if gap.is_empty() and would_run_together("{plain_body}{ending}", next) { gap = " " }

  closed = "{body}{ending}{gap}"
  prove is_stops_and_space(ending + gap) by { utf8_chars_join(ending, gap) }
  prove closed[..body.size] == before[..body.size]
    and is_all_space(before[body.size..])
    and is_stops_and_space(closed[body.size..])
  closed
}

// Leaves out any quotes, brackets and space that follow the last word or its stop.
fn without_closers(text: Str) -> Str {
  unicode.split_suffix_where(text, c => words.is_separator(c) and not words.is_stop(c)).0
}

// It can if it ends in a word, or in a quote, a bracket or a sign that closes one.
fn can_take_stop(text: Str) -> Bool {
  (_, tail) = unicode.split_suffix_where(text, words.is_separator)
  tail.chars.all(c => c is '"' | '\'' | '’' | '”' | '»' | ')' | ']' | '）' | '」' | '%')
}

fn would_run_together(before: Str, next: Str) -> Bool {
  (_, last) = unicode.split_suffix_where(before, c => not c.is_space())
  words.split("{last}{next}").size != words.split(last).size + words.split(next).size
}

fn space_after(text: Str) -> Text {
  claim is_all_space(result) and text.ends_with(result)

  trailing(text, c => c.is_space())
}

fn stops_after(text: Str) -> Text {
  claim is_stops_and_space(result)

  trailing(text, c => words.is_stop(c))
}

// A proof knows nothing of what `unicode.split_suffix_where` returns.
fn trailing(text: Str, is_wanted: fn(Char) -> Bool) -> Text {
  claim text.ends_with(result)
  claim every c in result.chars { is_wanted(c) }

  var tail = ""
  for c in text.chars {
    invariant _rest.size <= text.size and text.ends_with(tail + _rest)

    if is_wanted(c) { tail.push_char(c) } else { tail.clear() }
  }

  tail
}
