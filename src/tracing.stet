// Decides the origin of each word of a new edition.
import ./credits { ContributionId, Credited }
import ./edits { Edit }
import ./memory { Memory, Origins }
import ./words { Word }

// `bases` are the editions that the text may have been made from, likeliest first. The nearest
// evidence wins: a word that was kept, then one that was restored, then one that was copied. What's
// left is new, and its origin is `contribution`.
pub fn trace_words(
  memory: Memory,
  article: Str,
  bases: [Credited],
  text: Str,
  contribution: ContributionId,
) -> Credited {
  claim result.words == words.split(text)

  new_words = words.split(text)
  recalled = memory.recall_sentences(article, new_words)
  var origins: Origins = List.filled(new_words.size, none)
  for base in bases {
    fill_gaps(edit origins, kept_from(base, new_words, recalled))
  }

  fill_gaps(edit origins, recalled)
  memory.recall_cuts(article, new_words, edit origins)
  memory.recall_passages(new_words, edit origins)

  var traced = origins.map(origin => origin else contribution)
  credit_finished_copies(memory, new_words, recalled, edit traced)
  Credited { words: new_words, origins: traced }
}

// An edit that turns a sentence into an exact copy of an earlier one has finished copying it. A
// flag would otherwise miss a copy that was published with a few extra words, and then without.
fn credit_finished_copies(
  memory: Memory,
  text: [Word],
  recalled: Origins,
  edit origins: List<ContributionId>,
) {
  for span in words.sentences(text) {
    if recalled[span.start] is not none { continue }
    first = memory.recall_whole(text[span.start..span.end]) else continue
    for i, origin in first {
      origins[span.start + i] = min(origin, origins[span.start + i])
    }
  }
}

// A sentence that's `recalled` whole is left alone, unless the base has it too. Its words would
// otherwise be matched with those of whatever it replaces.
fn kept_from(base: Credited, new_words: [Word], recalled: Origins) -> Origins {
  var change = Edit.by_sentences(base.words, new_words)
  change.match_words(at => recalled[at] is not none)
  change.sources.map(source => source.map(at => base.origins[at]))
}

fn fill_gaps(edit origins: Origins, found: Origins) {
  for at, origin in found {
    if origins[at] is none { origins[at] = origin }
  }
}
