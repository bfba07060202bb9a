// Takes the words of suppressed contributions out of a text.
import unicode
import ./credits { ContributionId, Passage }
import ./words

// The other passages keep their words and origins. Only the space and the stop at each seam change.
pub fn without(passages: [Passage], is_suppressed: fn(ContributionId) -> Bool) -> List<Passage> {
  claim result.map(passage => passage.origin)
    == passages.map(passage => passage.origin).filter(origin => not is_suppressed(origin))

  var kept = List<Passage>(), removed = ""
  for passage in passages {
    if is_suppressed(passage.origin) {
      removed.add(passage.text)
    } else {
      mend_seam(edit kept, replace(edit removed, ""), passage.text)
      kept.push(passage)
    }
  }

  mend_seam(edit kept, removed, "")
  kept
}

fn mend_seam(edit kept: List<Passage>, removed: Str, next: Str) {
  if removed.is_empty() or kept.is_empty() { return }
  kept[kept.size - 1].text = close_gap(kept[kept.size - 1].text, removed, next)
}

// Returns what `before` becomes once `removed` no longer stands between it and `next`.
fn close_gap(before: Str, removed: Str, next: Str) -> Text {
  (body, space) = unicode.split_suffix_where(before, c => c.is_space())
  removed_words = words.split(removed)

  // If the removed words finished a sentence that `before` began, it still needs their stop.
  closing = removed_words.first_where(word => word.ends_sentence)?.text else removed
  (_, stop) = unicode.split_suffix_where(closing.trim_end(), c => c is '.' | '!' | '?' | '。')
  is_unfinished = not space.contains("\n") and ends_in_letter(body)
  ending = if is_unfinished { stop } else { "" }

  // So does a paragraph.
  var gap = space
  for word in removed_words {
    if gap.is_empty() or space_after(word.text).count("\n") > gap.count("\n") {
      gap = space_after(word.text)
    }
  }

  if next.is_empty() { gap = space_after(removed) }
  closed = "{body}{ending}{gap}"
  if gap.is_empty() and would_run_together(closed, next) { closed + " " } else { closed }
}

fn ends_in_letter(text: Str) -> Bool {
  (_, letters) = unicode.split_suffix_where(text, c => unicode.is_letter(c) or unicode.is_digit(c))
  not letters.is_empty()
}

fn would_run_together(before: Str, next: Str) -> Bool {
  (_, last) = unicode.split_suffix_where(before, c => not c.is_space())
  words.split("{last}{next}").size != words.split(last).size + words.split(next).size
}

fn space_after(text: Str) -> Str { unicode.split_suffix_where(text, c => c.is_space()).1 }
