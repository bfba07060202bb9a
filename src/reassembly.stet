// Finds suppressed passages that have been put together again from words with other origins.
// Tracing lets a kept word keep its origin, so it can't see one that's made by deleting or moving
// what stood between its words.
import ./credits { ContributionId, Credited }
import ./memory { Memory, passage_prints }
import ./words { Fingerprint }

// Gives each word of such a passage the suppressed origin that it first had, so that the text can't
// be published and a preview shows why.
//
// A passage that's only partly suppressed is let through if one of the `public` texts has it. A
// removal can make one innocently, where another "the" takes the place of a suppressed one.
pub fn mark(
  edit text: Credited,
  memory: Memory,
  public: [Credited],
  is_suppressed: fn(ContributionId) -> Bool,
) {
  claim text.words == (old text).words
  claim every at, origin in text.origins {
    origin == (old text).origins[at] or is_suppressed(origin)
  }

  claim every start, print in passage_prints(text.words) {
    if memory.first_origins(print) is some(first) and first.all(origin => is_suppressed(origin)) {
      is_suppressed(text.origins[start])
    }
  }

  var already_public: Set<Fingerprint>? = none
  for start, print in passage_prints(text.words) {
    first = memory.first_origins(print) else continue
    if not first.any(origin => is_suppressed(origin)) { continue }
    if not first.all(origin => is_suppressed(origin)) {
      if already_public is none {
        already_public = Set.of(public.flat_map(it => passage_prints(it.words)))
      }

      if already_public is some(prints) and prints.has(print) { continue }
    }

    for i, origin in first {
      if is_suppressed(origin) { text.origins[start + i] = origin }
    }
  }
}
