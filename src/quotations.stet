// Finds the words of a contribution that a flag's quotations name.
import graph { UnionFind }
import ./context { Context }
import ./credits { ContributionId, Credited }
import ./fingerprints { Fingerprint }
import ./memory
import ./spans { Span }
import ./words { Word }

pub data Quotations { only: List<Text>? = none, except: List<Text>? = none }

// `number` counts from 1 in its `list`.
pub data Unmatched { list: Text, number: Int, quotation: Text }
pub type BadQuotation = names_no_word(Unmatched) | leaves_nothing_covered

// Returns the positions of the covered words in `edition`, which contribution `id` made.
pub fn covered_in(edition: Credited, id: ContributionId, lists: Quotations) -> List<Size> {
  is_own = edition.origins.map(origin => origin.contribution == id)
  twins = twins_in(edition.words, is_own)
  only = named_by("only", lists.only else [], edition.words, is_own, twins)
  except = named_by("except", lists.except else [], edition.words, is_own, twins)

  var covered = List<Size>()
  for at, twin in twins {
    if is_own[at] and (lists.only is none or only.has(twin)) and not except.has(twin) {
      covered.push(at)
    }
  }

  if covered.is_empty() { fail BadQuotation.leaves_nothing_covered }
  covered
}

// Gives each word a label. A contribution's words share one if they're at the same point of a
// repeated passage, since a copy can't show which of them it has.
fn twins_in(text: [Word], is_own: [Bool]) -> List<Size> {
  var starts = Map<Fingerprint, List<Span>>(), twins = UnionFind.new()
  for (span, print) in memory.passage_prints(text) { starts.get_or_insert(print, []).push(span) }
  for _, repeats in starts {
    if repeats.size == 1 { continue }
    for offset in 0..repeats[0].size() {
      own = repeats.map(span => span.start + offset).filter(at => is_own[at])
      for at in own { _ = twins.union(own[0], at) }
    }
  }

  twins.labels(text.size)
}

// Returns the labels of the words that a list names.
fn named_by(
  list: Str,
  quotations: [Text],
  text: [Word],
  is_own: [Bool],
  twins: [Size],
) -> Set<Size> {
  var is_named = List.filled(text.size, false)
  for index, quotation in quotations {
    own = readings_of(quotation)
      .flat_map(quoted => matched_words(text, quoted))
      .filter(at => is_own[at])
    if own.is_empty() {
      fail BadQuotation.names_no_word(Unmatched { list, number: index + 1, quotation })
    }

    for at in own { is_named[at] = true }
  }

  var labels = Set<Size>()
  for at, twin in twins {
    if is_named[at] { labels.add(twin) }
  }

  labels
}

// A sign that a quotation begins with may be a word, or may begin its line as a bullet does.
fn readings_of(quotation: Str) -> List<List<Word>> {
  // A text of punctuation alone is split into one word, which has no key.
  var readings = [Context.line_start, :after_space].map(context => {
    words.split(quotation, context).filter(word => not word.key.is_empty())
  })

  readings.dedup()
  readings
}

// Returns the position of each word that's in a match, even one that overlaps another. It's the
// Knuth-Morris-Pratt search, since a text and a quotation may both repeat one word thousands of
// times.
fn matched_words(text: [Word], quoted: [Word]) -> List<Size> {
  if quoted.is_empty() { return [] }

  // For each start of the quotation, the size of the longest shorter start that it ends with.
  var fallbacks: List<Size> = [0]
  for word in quoted[1..] {
    fallbacks.push(advance(quoted, fallbacks, fallbacks[fallbacks.size - 1], word))
  }

  var found = List<Size>(), matched: Size = 0, done = 0
  for at, word in text {
    matched = advance(quoted, fallbacks, matched, word)
    if matched == quoted.size {
      for place in max(done, at + 1 - matched)..=at { found.push(place) }
      (matched, done) = (fallbacks[matched - 1], at + 1)
    }
  }

  found
}

// Returns how many of the quoted words are matched once `next` follows `matched` of them.
fn advance(quoted: [Word], fallbacks: [Size], matched: Size, next: Word) -> Size {
  var size = matched
  while size > 0 and quoted[size].key != next.key { size = fallbacks[size - 1] }
  if quoted[size].key == next.key { size + 1 } else { 0 }
}
