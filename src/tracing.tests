import random

// Publishes each text in turn, as contributions 1, 2 and so on, and returns the last one.
fn last_traced(editions: [(Str, Str)]) -> Credited {
  var memory = Memory.new(), current = Map<Text, Credited>(), traced = Credited.of([])
  for index, (article, text) in editions {
    previous = copy current.get(article) else Credited.of([])
    traced = trace_words(memory, article, [previous], text, index + 1)
    memory.record(index + 1, article, previous, traced)
    current[article] = traced
  }

  traced
}

fn origins_in(editions: [(Str, Str)]) -> Text {
  last_traced(editions).contributions().map(id => "{id}").join("")
}

fn origins_after(texts: [Str]) -> Text { origins_in(texts.map(text => ("cats", text))) }

test "an editor gets the words that they add, and no others" {
  expect origins_after(["Cats like fish."]) == "111"
  expect origins_after(["Cats like fish.", "Most cats like raw fish."]) == "21121"
}

test "an article that's blanked and restored keeps its credits" {
  expect origins_after(["Cats like fish.", "Cats like raw fish.", "", "Cats like raw fish."])
    == "1121"
  expect origins_after(["Hello", "", "Hello"]) == "1"
}

test "a restored sentence keeps its credit, wherever it's put" {
  expect origins_after([
    "Cats like fish. Purr.",
    "Purr.",
    "Purr. Meow.",
    "Purr. Meow. Cats like fish.",
  ]) == "13111"
}

test "a restored sentence takes nothing from the one that it replaces" {
  expect origins_after(["Cats like the fish.", "", "Dogs like the fish.", "Cats like the fish."])
    == "1111"
}

test "one restored word keeps its credit, though its sentence has changed since" {
  expect origins_after([
    "Born in 1815 here.",
    "Born in 1915 here.",
    "Born in 1915 there.",
    "Born in 1815 there.",
  ]) == "1113"
}

test "a restored word needs only one of its old neighbors" {
  expect origins_after(["A big dog ran.", "A dog ran.", "A very dog ran.", "A very big dog ran."])
    == "13111"
  expect origins_after(["A big dog ran.", "A dog ran.", "A dog ran off.", "A big red dog ran off."])
    == "114113"
}

test "a restored word doesn't take the credit of its twin that was deleted somewhere else" {
  expect origins_after([
    "Born in the north. Fought in war.",
    "Born in the north. Fought in the war.",
    "Born in north. Fought in the war.",
    "Born in north Kent. Fought in war.",
    "Born in the north Kent. Fought in war.",
  ]) == "11114111"
}

test "part of a deletion can be restored" {
  expect origins_after(["A big old red dog ran.", "A dog ran.", "A big dog ran."]) == "1111"
}

test "a fresh text that only begins as a deleted one did is new" {
  expect origins_after(["Paris is the capital of France.", "", "Paris is a large city."]) == "33333"
}

test "a fresh sentence doesn't restore the words that were deleted where it begins or ends" {
  (long, short) = ("Cats purr. Now dogs bark too. Owls hoot.", "Cats purr. Dogs bark. Owls hoot.")
  expect origins_after([long, short, "Cats purr. Now we eat. Dogs bark. Owls hoot."]) == "113331111"
  expect origins_after([long, short, "Cats purr. Dogs bark. We eat too. Owls hoot."]) == "111133311"
  expect origins_after([long, short, "Cats purr. Now dogs bark. Owls hoot."]) == "1111111"
}

const passage = "cats were sacred in ancient Egypt"

test "six words are recognized in another article, but five aren't" {
  expect origins_in([
    ("cats", passage),
    ("egypt", "Some say CATS were sacred, in ancient Egypt too"),
  ]) == "221111112"
  expect origins_in([("cats", passage), ("egypt", "Some were sacred in ancient Egypt")]) == "222222"
}

test "a passage that runs on into a sentence needs four of its words, or all of them" {
  source = ("x", "a b c. d e f g h. i j k l.")
  expect origins_in([source, ("y", "a b c. d e f z.")]) == "1112222"
  expect origins_in([source, ("y", "a b c. d e f g z.")]) == "11111112"
  expect origins_in([source, ("y", "a b c. d e f.")]) == "111111"

  // A sentence's two ends don't vouch for each other.
  expect origins_in([source, ("y", "a b c. d e f z g h. i j k l.")]) == "1112222221111"
}

test "a copy carries every credit in it, even after its source is deleted" {
  edited = "cats were once sacred in ancient Egypt"
  expect origins_in([("cats", passage), ("cats", edited), ("cats", ""), ("egypt", edited)])
    == "1121111"
}

test "a copy of a copy is traced to the first" {
  expect origins_in([
    ("a", passage),
    ("b", "{passage} and in Rome"),
    ("c", "in ancient Egypt and in Rome"),
  ]) == "111222"
}

test "where two passages overlap, the older one gets the words" {
  expect origins_in([("x", "b c d e f g"), ("y", "a b c d e f"), ("z", "a b c d e f g")])
    == "2111111"
}

test "words that stay in place aren't given to a passage that grows around them" {
  expect origins_in([("pets", "cats were sacred"), ("cats", passage), ("pets", passage)])
    == "111222"
}

test "a sentence that's edited into an exact copy of an older one is traced to that" {
  padded = "cats were zz sacred in ancient Egypt"
  expect origins_in([("cats", passage), ("egypt", padded)]) == "2222222"
  expect origins_in([("cats", passage), ("egypt", padded), ("egypt", passage)]) == "111111"
  expect origins_in([("egypt", padded), ("cats", passage), ("egypt", passage)]) == "111111"
}

test "a stock phrase that an edit or a move happens to make takes nobody's words" {
  (long, short) = ("Some cats were once sacred in ancient Egypt", "Some {passage}")
  expect origins_in([("cats", passage), ("egypt", long), ("egypt", short)]) == "2222222"

  (apart, together) = ("In ancient Egypt. Cats were sacred.", "Cats were sacred. In ancient Egypt.")
  expect origins_in([("cats", passage), ("egypt", apart), ("egypt", together)]) == "222222"
}

test "a copied sentence keeps its first word, where another once began with it" {
  copied = "The owl hunts mice by ear."
  expect origins_in([
    ("cats", "Cats like to eat fish. The end."),
    ("owls", copied),
    ("cats", "Cats like to eat fish."),
    ("cats", "Cats like to eat fish. {copied}"),
  ]) == "11111222222"
}

// The joined sentence is made of passages that were published before, and the first of those had
// Cats' own "the".
test "joining two sentences takes no word from either" {
  expect origins_in([
    ("cats", "Cats like to eat fish. The end."),
    ("owls", "The owl hunts mice by ear."),
    ("cats", "Cats like to eat fish."),
    ("cats", "Cats like to eat fish. The owl hunts mice by ear."),
    ("cats", "Cats like to eat fish, the owl hunts mice by ear."),
  ]) == "11111222222"
}

type Letter = Int where 0 <= it < 3

// Each word has a contribution of its own, and a stop or none in either text.
test "the same words have the same origins, wherever the stops are" (
  drawn: List<(Letter, Bool, Bool)>,
) {
  before = drawn.map(((letter, stops, _)) => "w{letter}{if stops { "." } else { "" }} ").join("")
  after = drawn.map(((letter, _, stops)) => "w{letter}{if stops { "." } else { "" }} ").join("")
  base = Credited {
    words: words.split(before),
    origins: List.filled_by(drawn.size, at => Origin(at + 1, at)),
  }

  expect trace_words(Memory.new(), "cats", [base], after, drawn.size + 1).origins == base.origins
}

// Shows each word's place in the first contribution, or "-" if it's from another.
fn places_in(editions: [(Str, Str)]) -> Text {
  last_traced(editions).origins
    .map(origin => if origin.contribution == 1 and origin.place is some(at) { "{at}" } else { "-" })
    .join(" ")
}

const mill = "The mill stands. The wheel groaned all the night. The roof fell."

test "a word keeps its place in its contribution as it's moved, edited, restored and copied" {
  edited = "The roof fell. The oak wheel groaned the night."
  expect places_in([("mill", mill), ("mill", edited)]) == "9 10 11 3 - 4 5 7 8"
  expect places_in([("mill", mill), ("mill", ""), ("mill", "The roof fell.")]) == "9 10 11"
  expect places_in([("mill", mill), ("mill", edited), ("other", "Look. {edited}")])
    == "- 9 10 11 3 - 4 5 7 8"
}

test "the words that are put back are the ones that were deleted, and not their twins" {
  short = "The mill stands. The roof fell."
  expect places_in([
    ("mill", mill),
    ("mill", short),
    ("mill", "The mill stands. The wheel. The roof fell."),
  ]) == "0 1 2 3 4 9 10 11"
}

test "a copy's first word is its own sentence's, whatever followed the words before it" {
  source = "a b c d e. The f g h. The i j k l m"
  expect places_in([("x", source), ("y", "a b c d e. The i j k l m z")])
    == "0 1 2 3 4 9 10 11 12 13 14 -"
}

// The edit only adds words, so the "the" that it replaced seems to be kept in the copy.
test "a pasted sentence's words are its own, though an edit beside it took out a twin" {
  (first, pasted) = ("a b c d e the.", "f g the h i j k.")
  expect places_in([("x", "{first} {pasted}"), ("y", first), ("y", "a b c d e z. {pasted}")])
    == "0 1 2 3 4 - 6 7 8 9 10 11 12"
}

test "a reordered sentence's twins follow their own neighbors" {
  expect places_in([("x", "The cat and the dog."), ("x", "The dog and the cat.")]) == "3 4 2 0 1"
}

test "a sentence is reordered from the one in its place, if two have its words" {
  expect origins_after(["a b c. One.", "a b c. One. b c a.", "One. c a b."]) == "1222"
}

test "a sentence that's reordered and also edited is traced as any edit is" {
  expect origins_after(["a b c d e f.", "f e d c b a z."]) == "2222222"
}

// Every word has a contribution of its own, and a third of them are "the" or "of".
test "however sentences are shuffled and moved, each keeps just its own credits" (seed: u64) {
  var rng = random.new(seed), serial = 0
  var sentences = List.filled_by(1 + rng.below(6), _ => List.filled_by(1 + rng.below(12), at => {
    serial += 1
    spelling = if at > 0 and rng.below(3) == 0 {
      "{["the", "of"][rng.below(2)]}"
    } else {
      "w{serial}"
    }

    (spelling, serial)
  }))

  base = Credited {
    words: words.split(spelled(sentences)),
    origins: sentences.flat_map(sentence => sentence.map(((_, id)) => Origin(id, 0))),
  }

  for edit sentence in sentences {
    if rng.below(3) > 0 { rng.shuffle(edit sentence) }
  }

  if rng.below(2) == 0 { rng.shuffle(edit sentences) }
  sentences.insert(rng.below(sentences.size + 1), [("the", 0), ("rest", 0), ("is", 0), ("new", 0)])

  traced = trace_words(Memory.new(), "cats", [base], spelled(sentences), 0)
  for index, span in sentences_in(traced.words) {
    found = List.filled_by(span.size(), i => {
      (copy traced.words[span.start + i].key, traced.origins[span.start + i].contribution)
    })

    expect found.sorted() == sentences[index].sorted()
  }
}

fn spelled(sentences: [List<(Text, Int)>]) -> Text {
  sentences.map(sentence => sentence.map(word => word.0).join(" ") + ". ").join("")
}
