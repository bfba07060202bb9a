// Decides the origin of each word of a new edition.
import ./credits { ContributionId, Credited, Origin }
import ./edits { Edit }
import ./memory { Memory, Origins }
import ./sentences { sentences_in }
import ./words { Word }

// One or two kept words that differ from a copy's source are likelier to be a retyped "of the".
const fewest_taken_back = 3

// An article's latest edition with its suppressed words, and the cuts that removing those will
// make.
pub type OpenRemoval { unredacted: Credited, cuts: Memory }

pub fn OpenRemoval.of(article: Str, take unredacted: Credited, visible: Credited) -> OpenRemoval {
  var cuts = Memory.new()
  cuts.record_cuts(article, unredacted, visible)
  OpenRemoval { unredacted, cuts }
}

// `bases` are the editions that the text may have been made from, likeliest first. The nearest
// evidence wins: a word that was kept, then one that was restored, then one that was copied. What's
// left is new, and its origin is `contribution`.
pub fn trace_words(
  memory: Memory,
  article: Str,
  bases: [Credited],
  text: Str,
  contribution: ContributionId,
  pending: OpenRemoval? = none,
) -> Credited {
  claim result.words == words.split(text)

  new_words = words.split(text)
  origins = origins_of(memory, article, bases, new_words, contribution, pending)
  Credited { words: new_words, origins }
}

pub fn origins_of(
  memory: Memory,
  article: Str,
  bases: [Credited],
  new_words: [Word],
  contribution: ContributionId,
  pending: OpenRemoval? = none,
) -> List<Origin> {
  recalled = memory.recall_sentences(article, new_words)
  var origins: Origins = List.filled(new_words.size, none)
  for base in bases {
    fill_gaps(edit origins, kept_from(memory, base, new_words, recalled))
  }

  // The words that readers can see come first, so that an innocent "the" isn't taken for a hidden
  // one beside it. But a draft from before the flag may still have the hidden ones, and a later one
  // may put them back.
  if pending is some(removal) {
    fill_gaps(edit origins, kept_from(memory, removal.unredacted, new_words, recalled))
  }

  fill_gaps(edit origins, recalled)
  credit_copied_sentences(memory, new_words, recalled, edit origins)
  if pending is some(removal) { removal.cuts.recall_cuts(article, new_words, edit origins) }
  memory.recall_cuts(article, new_words, edit origins)
  memory.recall_passages(new_words, edit origins)
  List.filled_by(origins.size, at => origins[at] else Origin(contribution, at))
}

// A whole sentence is better evidence than the words on either side of it. It's a copy even if an
// edit made it one, or a flag would miss a copy that was first published with a few extra words.
fn credit_copied_sentences(memory: Memory, text: [Word], recalled: Origins, edit origins: Origins) {
  for span in sentences_in(text) {
    if recalled[span.start] is not none { continue }
    first = memory.recall_whole(text[span.start..span.end]) else continue

    // Each six words of two joined sentences were published too. So a kept word was only copied if
    // it's younger than it was in all of them.
    is_younger = List.filled_by(span.size(), i => {
      origins[span.start + i] is some(kept) and kept.contribution > first[i].youngest
    })

    takes_back = is_younger.count(it => it) >= fewest_taken_back

    // In a sentence that's mostly pasted, a kept word from the same contribution is a stray twin.
    is_pasted = 2 * origins[span.start..span.end].count(it => it is none) > span.size()
    for i, seen in first {
      at = span.start + i
      is_twin = is_pasted and origins[at]?.contribution == some(seen.oldest.contribution)
      if origins[at] is none or is_twin or (takes_back and is_younger[i]) {
        origins[at] = seen.oldest
      }
    }
  }
}

// A sentence that's `recalled` whole is left alone, unless the base has it too. Its words would
// otherwise be matched with those of whatever it replaces.
fn kept_from(memory: Memory, base: Credited, new_words: [Word], recalled: Origins) -> Origins {
  // Sentences are no guide if only the punctuation has changed.
  if base.words.map(word => word.key[..]) == new_words.map(word => word.key[..]) {
    return base.origins.map(origin => some(origin))
  }

  var change = Edit.by_sentences(base.words, new_words)

  // An exact copy of earlier text isn't taken for a reordering.
  change.match_reordered(span => {
    recalled[span.end - 1] is not none
      or memory.recall_whole(new_words[span.start..span.end]) is not none
  })

  change.match_words(recalled.map(origin => origin is not none))
  change.sources.map(source => source.map(at => base.origins[at]))
}

fn fill_gaps(edit origins: Origins, found: Origins) {
  for at, origin in found {
    if origins[at] is none { origins[at] = origin }
  }
}
