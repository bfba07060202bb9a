// Works out which words an edit kept from the edition that it was made to, wherever it put them.
import diff
import ./words { Fingerprint, Span, Word }

// This many words in a row count as kept even if the sentence around them was rewritten.
const shortest_phrase = 4

// A word's position before and after the edit.
data Pair { before: Size, after: Size }

// The sentences that differ at one place, between two that don't.
data Hunk { removed: List<Span> = [], added: List<Span> = [] }

// Each word of either text is matched with at most one of the other.
pub type Edit {
  before: [Word],
  after: [Word],
  is_kept: List<Bool>,                // for each word of `before`
  pub readonly sources: List<Size?>,  // for each word of `after`, its position in `before`
  hunks: List<Hunk> = [],
}

// Matches the sentences that are unchanged, whether they stayed in place or moved. They come first
// because a comparison of words can't tell which of two sentences a leading "The" belongs to.
pub fn Edit.by_sentences(before: [Word], after: [Word]) -> Edit {
  var change = Edit {
    before,
    after,
    is_kept: List.filled(before.size, false),
    sources: List.filled<Size?>(after.size, none),
  }

  (old_sentences, new_sentences) = (words.sentences(before), words.sentences(after))
  old_prints = old_sentences.map(span => words.fingerprint(before[span.start..span.end]))
  new_prints = new_sentences.map(span => words.fingerprint(after[span.start..span.end]))

  var hunk = Hunk {}, removed = Map<Fingerprint, Deque<Span>>(), added = List<Size>()
  for item in diff.items(old_prints, new_prints) {
    match item {
      :same(from, to) => {
        change.keep_sentence(old_sentences[from], new_sentences[to])
        if hunk != Hunk {} { change.hunks.push(replace(edit hunk, Hunk {})) }
      }
      :removed(from) => {
        hunk.removed.push(old_sentences[from])
        removed.get_or_insert(old_prints[from], Deque()).push_back(old_sentences[from])
      }
      :added(to) => {
        hunk.added.push(new_sentences[to])
        added.push(to)
      }
    }
  }

  change.hunks.push(hunk)
  for to in added {
    if edit removed.get(new_prints[to]) is some(places) and places.pop_front() is some(moved) {
      change.keep_sentence(moved, new_sentences[to])
    }
  }

  change
}

// Matches the words that are left, apart from those of `after` that are already accounted for.
pub fn Edit.match_words(edit self, is_accounted_for: fn(Size) -> Bool) {
  hunks = replace(edit @hunks, [])
  for hunk in hunks {
    (old_left, new_left) = @words_left(hunk, is_accounted_for)
    pairs = @common_words(old_left, new_left)
    edited = in_edited_sentences(pairs, hunk, (old_size, new_size) => min(old_size, new_size))
    @keep_and_extend(edited + in_phrases(pairs), is_accounted_for)

    // An edit that only adds words, or only takes some away, keeps all the others.
    if pairs.size == min(old_left.size, new_left.size) {
      (old_rest, new_rest) = @words_left(hunk, is_accounted_for)
      for pair in @common_words(old_rest, new_rest) { @keep(pair) }
    }
  }

  // A sentence that was both moved and edited is in two hunks, and so may one that has an unedited
  // twin. With no place in common, the two versions have to be more alike.
  everywhere = Hunk {
    removed: hunks.flat_map(hunk => hunk.removed),
    added: hunks.flat_map(hunk => hunk.added),
  }

  (old_left, new_left) = @words_left(everywhere, is_accounted_for)
  pairs = @common_words(old_left, new_left)
  edited = in_edited_sentences(pairs, everywhere, (old_size, new_size) => max(old_size, new_size))
  @keep_and_extend(edited + in_phrases(pairs), is_accounted_for)
}

fn Edit.keep(edit self, pair: Pair) {
  @is_kept[pair.before] = true
  @sources[pair.after] = pair.before
}

fn Edit.keep_sentence(edit self, from: Span, to: Span) {
  for i in 0..from.size() { @keep(Pair { before: from.start + i, after: to.start + i }) }
}

// Also keeps equal words on either side of each pair, which the comparison may have matched with
// their twins somewhere else.
fn Edit.keep_and_extend(edit self, pairs: [Pair], is_accounted_for: fn(Size) -> Bool) {
  for pair in pairs { @keep(pair) }
  for pair in pairs {
    for step in [-1, 1] {
      var from = pair.before + step, to = pair.after + step
      while @are_free_and_equal(from, to) and not is_accounted_for(to) {
        @keep(Pair { before: from, after: to })
        from += step
        to += step
      }
    }
  }
}

fn Edit.are_free_and_equal(self, from: Int, to: Int) -> Bool {
  0 <= from < @before.size
    and 0 <= to < @after.size
    and not @is_kept[from]
    and @sources[to] is none
    and @before[from].key == @after[to].key
}

// Returns the positions of the hunk's old and new words that aren't matched yet.
fn Edit.words_left(
  self,
  hunk: Hunk,
  is_accounted_for: fn(Size) -> Bool,
) -> (List<Size>, List<Size>) {
  (
    positions(hunk.removed).filter(at => not @is_kept[at]),
    positions(hunk.added).filter(at => @sources[at] is none and not is_accounted_for(at)),
  )
}

fn positions(spans: [Span]) -> List<Size> {
  spans.flat_map(span => List.filled_by<Size>(span.size(), i => span.start + i))
}

// Returns the words that the two lists of positions have in common, in order.
fn Edit.common_words(self, from: [Size], to: [Size]) -> List<Pair> {
  changes = diff.items(from.map(at => @before[at].key), to.map(at => @after[at].key))
  changes.filter_map(change => {
    if change is :same(i, j) { Pair { before: from[i], after: to[j] } } else { none }
  })
}

// Any two texts share a stray "the" or "of". So a new sentence only counts as an edit of an old one
// if they share at least half of their words. `measure` says which one's size to go by.
fn in_edited_sentences(pairs: [Pair], hunk: Hunk, measure: fn(Size, Size) -> Size) -> List<Pair> {
  var found = List<Pair>()
  for shared in pairs.chunks_by(pair => sentences_of(pair, hunk)) {
    (from, to) = sentences_of(shared[0], hunk)
    if 2 * shared.size >= measure(from.size(), to.size()) { found.extend(shared) }
  }

  found
}

fn sentences_of(pair: Pair, hunk: Hunk) -> (Span, Span) {
  (
    hunk.removed[hunk.removed.partition_point(span => span.end <= pair.before)],
    hunk.added[hunk.added.partition_point(span => span.end <= pair.after)],
  )
}

fn in_phrases(pairs: [Pair]) -> List<Pair> {
  var found = List<Pair>(), start = 0
  for at, pair in pairs {
    if pairs.get(at + 1) != some(Pair { before: pair.before + 1, after: pair.after + 1 }) {
      if at + 1 - start >= shortest_phrase { found.extend(pairs[start..at + 1]) }
      start = at + 1
    }
  }

  found
}
