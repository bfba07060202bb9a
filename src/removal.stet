// Takes the words of suppressed contributions out of a text.
import unicode
import ./credits { ContributionId, Passage }
import ./words

// The other passages keep their words and origins. Only the space and the stop at each seam change.
pub fn without(passages: [Passage], is_suppressed: fn(ContributionId) -> Bool) -> List<Passage> {
  var kept = List<Passage>(), removed = ""
  for passage in passages {
    if is_suppressed(passage.origin) {
      removed.add(passage.text)
    } else {
      mend_seam(edit kept, replace(edit removed, ""), passage.text)
      kept.push(passage)
    }
  }

  mend_seam(edit kept, removed, "")
  kept
}

fn mend_seam(edit kept: List<Passage>, removed: Str, next: Str) {
  if removed.is_empty() or kept.is_empty() { return }
  kept[kept.size - 1].text = close_gap(kept[kept.size - 1].text, removed, next)
}

// Returns what `before` becomes once `removed` no longer stands between it and `next`.
fn close_gap(before: Str, removed: Str, next: Str) -> Text {
  (body, space) = unicode.split_suffix_where(before, c => c.is_space())
  (removed_body, removed_space) = unicode.split_suffix_where(removed, c => c.is_space())

  // If the removed words finished a sentence that `before` began, it still needs their stop.
  (_, stop) = unicode.split_suffix_where(removed_body, c => c is '.' | '!' | '?' | '。')
  is_unfinished = not space.contains("\n") and ends_in_letter(body)
  ending = if is_unfinished { stop } else { "" }

  is_wider = removed_space.count("\n") > space.count("\n") or space.is_empty()
  gap = if is_wider or next.is_empty() { removed_space } else { space }
  closed = "{body}{ending}{gap}"
  if gap.is_empty() and would_run_together(closed, next) { closed + " " } else { closed }
}

fn ends_in_letter(text: Str) -> Bool {
  (_, letters) = unicode.split_suffix_where(text, c => unicode.is_letter(c) or unicode.is_digit(c))
  not letters.is_empty()
}

fn would_run_together(before: Str, next: Str) -> Bool {
  (_, last) = unicode.split_suffix_where(before, c => not c.is_space())
  words.split("{last}{next}").size != words.split(last).size + words.split(next).size
}
