// Works out which words an edit kept from the edition that it was made to, wherever it put them.
// The passes are `Edit.by_sentences`, then `match_reordered`, and then `match_words`.
import diff
import ./fingerprints { Fingerprint, fingerprint }
import ./sentences { grazes, longest_graze, sentence_at, sentences_in, without_label }
import ./spans { Span }
import ./words { Word }

// This many words in a row count as kept even if the sentence around them was rewritten.
const shortest_phrase = 4

// A word's position before and after the edit.
data Pair { before: Size, after: Size }

// The sentences that differ at one place, between two that don't.
data Hunk { removed: List<Span> = [], added: List<Span> = [] }

fn whole_of(hunks: [Hunk]) -> Hunk {
  Hunk { removed: hunks.flat_map(hunk => hunk.removed), added: hunks.flat_map(hunk => hunk.added) }
}

// Each word of either text is matched with at most one of the other.
pub type Edit {
  before: [Word],
  after: [Word],
  is_kept: List<Bool>,                // for each word of `before`
  pub readonly sources: List<Size?>,  // for each word of `after`, its position in `before`
  is_set_aside: List<Bool>,           // for each word of `after`, once `match_words` begins
  sentence_starts: Set<Size>,         // in `after`
  hunks: List<Hunk> = [],
}

// ## Whole sentences

// Matches the sentences that are unchanged, whether they stayed in place or moved. They come first
// because a comparison of words can't tell which of two sentences a leading "The" belongs to.
pub fn Edit.by_sentences(before: [Word], after: [Word]) -> Edit {
  (old_sentences, new_sentences) = (sentences_in(before), sentences_in(after))
  var change = Edit {
    before,
    after,
    is_kept: List.filled(before.size, false),
    sources: List.filled<Size?>(after.size, none),
    is_set_aside: List.filled(after.size, false),
    sentence_starts: Set.of(new_sentences.map(span => span.start)),
  }

  old_prints = old_sentences.map(span => fingerprint(before[span.start..span.end]))
  new_prints = new_sentences.map(span => fingerprint(after[span.start..span.end]))

  var hunk = Hunk {}, removed = List<(Fingerprint, Span)>(), added = List<(Fingerprint, Span)>()
  for item in diff.items(old_prints, new_prints) {
    match item {
      :same(from, to) => {
        change.keep_sentence(old_sentences[from], new_sentences[to])
        if hunk != Hunk {} { change.hunks.push(replace(edit hunk, Hunk {})) }
      }
      :removed(from) => {
        hunk.removed.push(old_sentences[from])
        removed.push((old_prints[from], old_sentences[from]))
      }
      :added(to) => {
        hunk.added.push(new_sentences[to])
        added.push((new_prints[to], new_sentences[to]))
      }
    }
  }

  change.hunks.push(hunk)
  for (from, to) in pair_off(removed, added, _ => true) { change.keep_sentence(from, to) }
  change.match_renumbered()
  change
}

// Matches the sentences that are unchanged but for their labels, as a list's items are when it's
// sorted. Their labels are then matched among themselves.
fn Edit.match_renumbered(edit self) {
  Hunk { removed, added } = whole_of(@hunks)
  if removed.all(span => without_label(@before, span) == span)
      and added.all(span => without_label(@after, span) == span) {
    return
  }

  items = Hunk {
    removed: removed.map(span => without_label(@before, span)),
    added: added.map(span => without_label(@after, span)),
  }

  var labels = Hunk {}
  for (from, to) in @pair_unmatched(items, fingerprint, _ => true) {
    @keep_sentence(from, to)
    labels.removed.push(Span { start: sentence_at(removed, from.start).start, end: from.start })
    labels.added.push(Span { start: sentence_at(added, to.start).start, end: to.start })
  }

  for (from, to) in @pair_unmatched(labels, fingerprint, _ => true) { @keep_sentence(from, to) }
}

// Pairs off the hunk's spans in which no word is matched yet.
fn Edit.pair_unmatched<K: Key + Copy>(
  self,
  hunk: Hunk,
  key_of: fn([Word]) -> K,
  may_pair: fn(Span) -> Bool,
) -> List<(Span, Span)> {
  removed = hunk.removed.filter(span => not @has_kept_word(span))
  added = hunk.added.filter(span => not @has_matched_word(span))
  pair_off(
    removed.map(span => (key_of(@before[span.start..span.end]), span)),
    added.map(span => (key_of(@after[span.start..span.end]), span)),
    may_pair,
  )
}

// Gives each added span that `may_pair` the first removed one that has its key and is still free.
fn pair_off<K: Key + Copy>(
  take removed: List<(K, Span)>,
  added: [(K, Span)],
  may_pair: fn(Span) -> Bool,
) -> List<(Span, Span)> {
  var free = Map<K, Deque<Span>>(), pairs = List<(Span, Span)>()
  for (key, from) in take removed { free.get_or_insert(key, Deque()).push_back(from) }
  for (key, to) in added {
    if edit free.get(key) is some(alike) and may_pair(to) and alike.pop_front() is some(from) {
      pairs.push((from, to))
    }
  }

  pairs
}

// Matches each sentence that has just the words of one that's gone, in any order, unless it
// `is_copy`. One that stood in the same place comes first.
pub fn Edit.match_reordered(edit self, is_copy: fn(Span) -> Bool) {
  for hunk in @hunks + [whole_of(@hunks)] {
    if hunk.removed.is_empty() or hunk.added.is_empty() { continue }
    for (from, to) in @pair_unmatched(hunk, sorted_keys, span => not is_copy(span)) {
      @keep_reordered(from, to)
    }
  }
}

fn sorted_keys(text: [Word]) -> List<Text> { text.map(word => word.key).sorted() }

// A word that the sentence has twice goes with the word after it, as a "the" does, or else with the
// one before. Any others stay in their order.
fn Edit.keep_reordered(edit self, from: Span, to: Span) {
  rare = @rare_words(Hunk { removed: [from], added: [to] })
  for pair in rare { @keep(pair) }
  for step in [-1, 1] {
    for pair in rare {
      var before = pair.before + step, after = pair.after + step
      while from.has(before) and to.has(after) and @are_free_and_equal(before, after) {
        @keep(Pair { before, after })
        (before, after) = (before + step, after + step)
      }
    }
  }

  (old_left, new_left) = @words_left(Hunk { removed: [from], added: [to] })
  sources = old_left.sorted_by(at => @before[at].key[..])
  for i, after in new_left.sorted_by(at => @after[at].key[..]) {
    @keep(Pair { before: sources[i], after })
  }
}

// ## Single words

// Matches the words that are left, surest first. Those of `after` that are `set_aside` are already
// accounted for.
pub fn Edit.match_words(edit self, take set_aside: List<Bool>) {
  require set_aside.size == @after.size

  @is_set_aside = set_aside
  hunks = replace(edit @hunks, [])
  everywhere = whole_of(hunks)
  is_one_way = hunks.map(hunk => @only_adds_or_deletes(hunk))

  @match_phrases(everywhere, :whole_sentences)
  @match_edited_sentences(everywhere)
  for index, hunk in hunks {
    @match_common_words(hunk, :half_of_shorter)
    if is_one_way[index] { @match_rest(hunk) }
  }

  // A sentence that has an unedited twin may be in two hunks, and so may a moved phrase. With no
  // place in common, the two versions have to be more alike.
  @match_common_words(everywhere, :half_of_longer)
  @match_phrases(everywhere, :any_phrases)
}

// Matches sentences by their rare words, starting with those that share the most.
fn Edit.match_edited_sentences(edit self, hunk: Hunk) {
  var pairs = List<Pair>()
  for least_rare in [3, 2, 1] {
    found = @find_edited_sentences(hunk, least_rare)
    for pair in found { @keep(pair) }
    pairs.extend(found)
  }

  @keep_and_extend(pairs)
}

// How many words two sentences have to share, for one to be an edit of the other.
type Likeness = half_of_shorter | half_of_longer

// Compares all the hunk's words at once, and keeps those that are in edited sentences or phrases.
fn Edit.match_common_words(edit self, hunk: Hunk, needed: Likeness) {
  pairs = @common_words(hunk)
  @keep_and_extend(@in_edited_sentences(pairs, hunk, needed) + @in_phrases(pairs, hunk))
}

// An edit that only adds words, or only takes some away, keeps all the others.
fn Edit.match_rest(edit self, hunk: Hunk) {
  rest = unscattered(@common_words(hunk), pair => sentences_of(pair, hunk).0)
  for pair in unscattered(rest, pair => sentences_of(pair, hunk).1) { @keep(pair) }
}

// Returns whether the hunk's shorter side is all in its longer one, in order.
fn Edit.only_adds_or_deletes(self, hunk: Hunk) -> Bool {
  (old_left, new_left) = @words_left(hunk)
  var old_done = 0, new_done = 0
  while old_done < old_left.size and new_done < new_left.size {
    is_equal = @before[old_left[old_done]].key == @after[new_left[new_done]].key
    if is_equal or old_left.size > new_left.size { old_done += 1 }
    if is_equal or old_left.size <= new_left.size { new_done += 1 }
  }

  if old_left.size > new_left.size { new_done == new_left.size } else { old_done == old_left.size }
}

// Any long text has a short one's words in order somewhere. So a sentence that has nothing else
// matched has to be in two pieces at most, as one cut or one insertion leaves it.
fn unscattered(pairs: [Pair], sentence_of: fn(Pair) -> Span) -> List<Pair> {
  var found = List<Pair>()
  for shared in pairs.chunks_by(sentence_of) {
    pieces = shared.chunks_by(pair => pair.after - pair.before).size
    if pieces <= 2 or shared.size < sentence_of(shared[0]).size() { found.extend(shared) }
  }

  found
}

// Compares a new sentence by itself with the one old sentence that has its rare words, wherever
// that stood. Comparing several at once would miss those that changed places, and could match a
// sentence's "the" with its neighbor's.
fn Edit.find_edited_sentences(self, hunk: Hunk, least_rare: Int) -> List<Pair> {
  var shared = Map<(Span, Span), Int>()
  for pair in @rare_words(hunk) { shared.increment(sentences_of(pair, hunk)) }
  alike = shared.filter_map((link, count) => if count >= least_rare { link } else { none })

  // A sentence that's like two others was split or joined, unless one of them has most of it.
  var found = List<Pair>()
  (lone_old, lone_new) = (lone(alike.map(link => link.0)), lone(alike.map(link => link.1)))
  for (from, to) in alike {
    has_most = shared.get((from, to)) is some(count) and 2 * count > max(from.size(), to.size())
    if not has_most and not (lone_old.has(from) and lone_new.has(to)) { continue }
    pairs = @common_words(Hunk { removed: [from], added: [to] })
    if 2 * pairs.size >= max(from.size(), to.size()) { found.extend(pairs) }
  }

  found
}

// A phrase that's a whole sentence of either text was joined to another, or split from one.
type Wanted = whole_sentences | any_phrases

// Keeps the phrases around rare words, in any order. Each is within one sentence of either text.
fn Edit.match_phrases(edit self, hunk: Hunk, wanted: Wanted) {
  var seen_to = 0
  for rare in @rare_words(hunk) {
    if rare.after < seen_to or not @are_free_and_equal(rare.before, rare.after) { continue }
    (from, to) = sentences_of(rare, hunk)
    shift = rare.after - rare.before
    (first, last) = (max(from.start, to.start - shift), min(from.end, to.end - shift))

    var start = rare.before, end = rare.before
    while start > first and @are_free_and_equal(start - 1, start - 1 + shift) { start -= 1 }
    while end < last and @are_free_and_equal(end, end + shift) { end += 1 }
    seen_to = end + shift

    size = end - start
    if size >= shortest_phrase and (wanted is :any_phrases or size == min(from.size(), to.size())) {
      for at in start..end { @keep(Pair { before: at, after: at + shift }) }
    }
  }
}

// Also keeps equal words on either side of each pair, which the comparison may have matched with
// their twins somewhere else. It stops where the new text ends a sentence, since the next one may
// have nothing of the old text but a leading "The".
fn Edit.keep_and_extend(edit self, pairs: [Pair]) {
  for pair in pairs { @keep(pair) }
  for pair in pairs {
    for step in [-1, 1] {
      var from = pair.before + step, to = pair.after + step
      while @are_free_and_equal(from, to) and not @is_set_aside[to] {
        if @sentence_starts.has(max(to, to - step)) { break }
        @keep(Pair { before: from, after: to })
        from += step
        to += step
      }
    }
  }
}

// Returns the words that are left on both sides of the hunk, in order.
fn Edit.common_words(self, hunk: Hunk) -> List<Pair> {
  (from, to) = @words_left(hunk)
  changes = diff.items(from.map(at => @before[at].key), to.map(at => @after[at].key))
  changes.filter_map(change => {
    if change is :same(i, j) { Pair { before: from[i], after: to[j] } } else { none }
  })
}

// Any two texts share a stray "the" or "of". So a new sentence only counts as an edit of an old one
// if they share at least half of their words. `needed` says which one's size to go by. It's
// always the longer one's if they share just a few words, at their ends or under three quarters of
// each. But a sentence that has other words matched was split or joined, so the rest aren't strays.
fn Edit.in_edited_sentences(self, pairs: [Pair], hunk: Hunk, needed: Likeness) -> List<Pair> {
  split = Set.of(hunk.removed.filter(span => @has_kept_word(span)))
  joined = Set.of(hunk.added.filter(span => @has_matched_word(span)))

  var found = List<Pair>()
  for shared in pairs.chunks_by(pair => sentences_of(pair, hunk)) {
    (from, to) = sentences_of(shared[0], hunk)
    (shorter, longer) = (min(from.size(), to.size()), max(from.size(), to.size()))
    is_alone = not split.has(from) and not joined.has(to)
    is_stray = is_alone and 4 * shared.size < 3 * shorter
    is_slight = shared.size <= longest_graze and (is_stray or @are_only_ends(shared, hunk))
    size = if is_slight or needed is :half_of_longer { longer } else { shorter }
    if 2 * shared.size >= size { found.extend(shared) }
  }

  found
}

fn sentences_of(pair: Pair, hunk: Hunk) -> (Span, Span) {
  (sentence_at(hunk.removed, pair.before), sentence_at(hunk.added, pair.after))
}

// A phrase that runs on into another sentence doesn't keep that one's first or last few words, if
// they're all that it has of the old one.
fn Edit.in_phrases(self, pairs: [Pair], hunk: Hunk) -> List<Pair> {
  var found = List<Pair>(), start = 0
  for at, pair in pairs {
    if pairs.get(at + 1) != some(Pair { before: pair.before + 1, after: pair.after + 1 }) {
      phrase = Span { start: pairs[start].after, end: pair.after + 1 }
      if phrase.size() >= shortest_phrase {
        run = pairs[start..at + 1]
        found.extend(run.filter(it => not grazes(phrase, sentence_at(hunk.added, it.after))))
      }

      start = at + 1
    }
  }

  found
    .chunks_by(pair => sentences_of(pair, hunk))
    .filter(shared => not @are_only_ends(shared, hunk))
    .flat_map(shared => shared)
}

// `shared` pairs words of one old sentence and one new one. Returns whether they're just among the
// few that both begin or end with, as they could be by chance, and aren't the whole of either.
fn Edit.are_only_ends(self, shared: [Pair], hunk: Hunk) -> Bool {
  (from, to) = sentences_of(shared[0], hunk)
  shorter = min(from.size(), to.size())
  var first = 0, last = 0
  while first < shorter and @are_equal(from.start + first, to.start + first) { first += 1 }
  while last < shorter and @are_equal(from.end - 1 - last, to.end - 1 - last) { last += 1 }

  max(first, last) <= longest_graze
    and first + last < shorter
    and shared.all(pair => pair.after < to.start + first or pair.after >= to.end - last)
}

// ## What every pass uses

fn Edit.keep(edit self, pair: Pair) {
  @is_kept[pair.before] = true
  @sources[pair.after] = pair.before
}

fn Edit.keep_sentence(edit self, from: Span, to: Span) {
  for i in 0..from.size() { @keep(Pair { before: from.start + i, after: to.start + i }) }
}

fn Edit.has_kept_word(self, from: Span) -> Bool { @is_kept[from.start..from.end].has(true) }

fn Edit.has_matched_word(self, to: Span) -> Bool {
  @sources[to.start..to.end].any(source => source is not none)
}

fn Edit.are_free_and_equal(self, from: Int, to: Int) -> Bool {
  0 <= from < @before.size
    and 0 <= to < @after.size
    and not @is_kept[from]
    and @sources[to] is none
    and @are_equal(from, to)
}

fn Edit.are_equal(self, from: Int, to: Int) -> Bool { @before[from].key == @after[to].key }

// Returns the positions of the hunk's old and new words that aren't matched yet.
fn Edit.words_left(self, hunk: Hunk) -> (List<Size>, List<Size>) {
  (
    positions(hunk.removed).filter(at => not @is_kept[at]),
    positions(hunk.added).filter(at => @sources[at] is none and not @is_set_aside[at]),
  )
}

fn positions(spans: [Span]) -> List<Size> {
  spans.flat_map(span => List.filled_by<Size>(span.size(), i => span.start + i))
}

// Pairs the words that are left exactly once in each text, in the new one's order.
fn Edit.rare_words(self, hunk: Hunk) -> List<Pair> {
  (old_left, new_left) = @words_left(hunk)
  old_places = lone(old_left.map(at => @before[at].key))
  lone(new_left.map(at => @after[at].key)).filter_map((key, place) => {
    Pair { before: old_left[try old_places.get(key)], after: new_left[place] }
  })
}

// Returns the position of each item that's in the list just once.
fn lone<T: Key + Copy>(items: [T]) -> Map<T, Size> {
  var places = Map<T, Size>(), repeated = Set<T>()
  for at, item in items {
    if places.put(item, at) is not none { repeated.add(item) }
  }

  places.retain((item, _) => not repeated.has(item))
  places
}
