// Finds suppressed passages that have been put together again from words with other origins.
// Tracing lets a kept word keep its origin, so it can't see one that's made by deleting or moving
// what stood between its words.
import ./credits { Credited, Origin }
import ./fingerprints { Fingerprint }
import ./memory { Memory, passage_prints }
import ./sentences { grazes, sentence_at, sentences_in }
import ./spans { Span }
import ./words { Word }

// Gives each word of such a passage the suppressed origin that it first had, so that the text can't
// be published and a preview shows why.
//
// A passage that's only partly suppressed is let through if one of the `public` texts has it. A
// removal can make one innocently, where another "the" takes the place of a suppressed one. Nor do
// its suppressed words count in a sentence that it only grazes.
pub fn mark(
  edit text: Credited,
  memory: Memory,
  public: [Credited],
  is_suppressed: fn(Origin) -> Bool,
) {
  claim text.words == (old text).words
  claim every at, origin in text.origins {
    origin == (old text).origins[at] or is_suppressed(origin)
  }

  claim every (passage, print) in passage_prints(text.words) {
    if memory.first_origins(print) is some(first) and first.all(origin => is_suppressed(origin)) {
      is_suppressed(text.origins[passage.start])
    }
  }

  sentences = sentences_in(text.words)
  var already_public: Set<Fingerprint>? = none
  prints = passage_prints(text.words)
  for done, (passage, print) in prints {
    invariant every (earlier, seen) in prints[..done] {
      if memory.first_origins(seen) is some(first) and first.all(origin => is_suppressed(origin)) {
        is_suppressed(text.origins[earlier.start])
      }
    }

    first = memory.first_origins(print) else continue
    if first.all(origin => is_suppressed(origin)) {
      for i, origin in first { text.origins[passage.start + i] = origin }
      continue
    }

    returning = returning_words(first, passage, sentences, is_suppressed)
    if returning.is_empty() { continue }
    if already_public is none {
      already_public = Set.of(public.flat_map(it => tolerated_in(it.words, memory, is_suppressed)))
    }

    if already_public is some(tolerated) and tolerated.has(print) { continue }
    for i in returning { text.origins[passage.start + i] = first[i] }
  }
}

// Returns the places in a passage of its suppressed words, apart from those in a sentence that it
// only grazes. `first` are the origins that it first had.
fn returning_words(
  first: [Origin],
  passage: Span,
  sentences: [Span],
  is_suppressed: fn(Origin) -> Bool,
) -> List<Size> {
  claim every i in result { i < first.size and is_suppressed(first[i]) }

  var places = List<Size>()
  for i, origin in first {
    if is_suppressed(origin) and not grazes(passage, sentence_at(sentences, passage.start + i)) {
      places.push(i)
    }
  }

  places
}

// Returns the passages that a public text has in spite of their suppressed words. One that only
// grazes those doesn't count, or it could be published with a stop in it and then without.
fn tolerated_in(
  text: [Word],
  memory: Memory,
  is_suppressed: fn(Origin) -> Bool,
) -> List<Fingerprint> {
  sentences = sentences_in(text)
  var prints = List<Fingerprint>()
  for (passage, print) in passage_prints(text) {
    first = memory.first_origins(print) else continue
    if not returning_words(first, passage, sentences, is_suppressed).is_empty() {
      prints.push(print)
    }
  }

  prints
}
