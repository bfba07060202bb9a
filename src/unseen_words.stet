// Keeps a draft from deleting words that were hidden when it was submitted, and can be seen now.
import ./credits { Credited }
import ./places { Run }
import ./removal
import ./state { Draft, State }
import ./titles
import ./tracing
import ./words { Word }

// Returns the origins of the latest edition's words that readers can't see.
pub fn hidden_words(state: State, article: Str) -> List<Run> {
  if state.removal_draft(article) is none { return [] }
  text = state.credited(article, state.latest(article))

  // A text of punctuation alone has no word to lose.
  if text.words.all(word => word.key.is_empty()) { return [] }
  places.pack(text.origins.filter(origin => state.is_suppressed(origin)))
}

// Returns whether the draft's `text` lacks a word that was hidden from it, and isn't now. A copy
// has its source's origin, so an article may have one several times.
pub fn deletes_unseen(state: State, draft: Draft, text: Credited) -> Bool {
  claim every origin in places.unpack(draft.hidden) {
    base = state.credited(titles.key(draft.title), draft.base)
    result
      or state.is_suppressed(origin)
      or text.origins.count(it => it == origin) >= base.origins.count(it => it == origin)
  }

  claim if places.unpack(draft.hidden).all(origin => state.is_suppressed(origin)) { not result }

  unseen = places.unpack(draft.hidden).filter(origin => not state.is_suppressed(origin))
  if unseen.is_empty() { return false }

  base = state.credited(titles.key(draft.title), draft.base)
  lost = fewer_in(text.origins, base.origins)
  unseen.any(origin => lost.has(origin)) or keeps_only_twin(state, draft, base, text.words)
}

// Of two equal words, tracing may keep the hidden one where the draft's writer kept the other. So
// if `text` has fewer of a hidden word, this traces it again, and tries the words that were seen
// first.
fn keeps_only_twin(state: State, draft: Draft, base: Credited, text: [Word]) -> Bool {
  hidden = Set.of(places.unpack(draft.hidden))
  seen = Credited.of(removal.without(base.pieces(), origin => hidden.has(origin)))
  article = titles.key(draft.title)
  traced = tracing.origins_of(state.memory, article, [seen, base], text, state.next_contribution())
  lost = fewer_in(traced, base.origins)
  lost_keys = fewer_in(text.map(word => word.key), base.words.map(word => word.key))
  for at, origin in base.origins {
    is_unseen = hidden.has(origin) and not state.is_suppressed(origin)
    if is_unseen and lost.has(origin) and lost_keys.has(base.words[at].key) { return true }
  }

  false
}

// Returns the items that `after` has fewer of.
fn fewer_in<T: Key + Copy>(after: [T], before: [T]) -> Set<T> {
  claim every item: T {
    result.has(item) == (after.count(it => it == item) < before.count(it => it == item))
  }

  (old_counts, new_counts) = (tally(before), tally(after))
  Set.of(before.filter(item => (new_counts.get(item) else 0) < (old_counts.get(item) else 0)))
}

fn tally<T: Key + Copy>(items: [T]) -> Map<T, Int> {
  claim every item: T { (result.get(item) else 0) == items.count(it => it == item) }

  var counts = Map<T, Int>()
  for item in items { counts.increment(item) }
  counts
}
