fn sources(before: [Word], after: [Word]) -> List<Size?> {
  var change = Edit.by_sentences(before, after)
  change.match_words(List.filled(after.size, false))
  change.sources
}

// Shows the position that each word of `after` had in `before`, or + for a new one.
fn kept(before: Str, after: Str) -> Text {
  sources(words.split(before), words.split(after))
    .map(source => if source is some(at) { "{at}" } else { "+" })
    .join(" ")
}

test "a small edit keeps the words around it" {
  expect kept("A red hat.", "A blue hat.") == "0 + 2"
  expect kept("Cats purr.", "Cats, when they feel at ease, purr.") == "0 + + + + + 1"
  expect kept("cats purr", "Cats purr!") == "0 1"
  expect kept("", "Cats purr.") == "+ +"
  expect kept("Cats purr.", "") == ""
}

test "a short sentence that grows keeps three of its four words" {
  expect kept("The roof is slate.", "On this side the floor is slate.") == "+ + + 0 + 2 3"
}

test "a sentence can be split, or joined to the next" {
  expect kept("Cats purr and dogs bark.", "Cats purr. Dogs bark.") == "0 1 3 4"
  expect kept("Cats purr. Dogs bark.", "Cats purr but dogs bark.") == "0 1 + 2 3"
}

test "a short part of a split or joined sentence can be edited too" {
  (together, apart) = (
    "Cats purr softly at night and dogs bark often.",
    "Cats purr softly at night. Dogs bark loudly.",
  )
  expect kept(together, apart) == "0 1 2 3 4 6 7 +"
  expect kept(apart, together) == "0 1 2 3 4 + 5 6 +"
}

test "moved sentences keep their own words, even those that they have in common" {
  expect kept("The cat sat. The dog ran. End", "The dog ran. The cat sat. End") == "3 4 5 0 1 2 6"
}

test "a sentence that's moved and edited keeps its phrases" {
  before = "Old cats like to sleep in warm sunny spots. One. Two. Three."
  after = "One. Two. Three. Old cats like to doze in warm sunny spots."
  expect kept(before, after) == "9 10 11 0 1 2 3 + 5 6 7 8"
}

test "edited sentences can change places" {
  before = "Cats like fish. Dogs chew bones. Owls hunt mice."
  expect kept(before, "Owls eat mice. Dogs bury bones. Cats love fish.") == "6 + 8 3 + 5 0 + 2"
}

test "phrases can change places" {
  expect kept("a b c d e f g h i j k l", "i j k l e f g h a b c d") == "8 9 10 11 4 5 6 7 0 1 2 3"
}

test "an edited sentence keeps its first word, though the one before now ends with it" {
  expect kept("Cats come. In May owls nest.", "Cats come in. In May owls fly.") == "0 1 + 2 3 4 +"
  expect kept(
    "Big old cats come home. In May owls nest.",
    "Big cats come home in spring. In May owls fly.",
  ) == "0 2 3 4 + + 5 6 7 +"
}

test "a sentence after an edited one doesn't keep the first word of the one that it replaces" {
  expect kept("Cats like fish. The dog barks at night.", "Cats love fish. The owl hunts by ear.")
    == "0 + 2 + + + + +"
}

test "a kept phrase doesn't run on into the first word of a fresh sentence" {
  expect kept(
    "Cats like to sleep a lot in the warm sun. The dog barks at night.",
    "Old toms will often lie about in the warm sun. The owl hunts by ear.",
  ) == "+ + + + + + 6 7 8 9 + + + + +"
}

test "a joined sentence keeps its own words, wherever its parts came from" {
  before = "Cats chase the mice. One. Two. The dog barks loudly."
  expect kept(before, "One. Two. Cats chase the mice, the dog barks loudly.")
    == "4 5 0 1 2 3 6 7 8 9"
}

test "one of two equal sentences can be edited" {
  expect kept("Cats like fish. Cats like fish.", "Cats eat fish. Cats like fish.") == "3 + 5 0 1 2"
}

test "a rewrite doesn't keep stray words" {
  before = "The cat is a small hunter of mice."
  expect kept(before, "The ancient people of Egypt thought it holy.") == "+ + + + + + + +"
}

test "an edited sentence keeps its words, though a new one has those that it lost" {
  expect kept(
    "Bats hunt the moths of warm nights.",
    "All through the year moths fly out of barns and sheds. Bats hunt by ear on warm nights.",
  ) == "+ + + + + + + + + + + 0 1 + + + 5 6"
}

test "a new sentence doesn't take the first word of an edited one" {
  expect kept("The dog barks.", "The book says so. The dog barks loudly.") == "+ + + + 0 1 2 +"
}

test "cutting across two sentences keeps all that's left" {
  expect kept("a b c d e. f g h i j.", "a b c j.") == "0 1 2 9"
}

type Token = Int where 0 <= it < 8

// With so few words, two texts have a lot in common.
fn words_of(tokens: [Token]) -> List<Word> {
  words.split(
    tokens.map(token => ["a ", "b ", "c ", "d ", "e ", "a. ", "b. ", "c\n"][token]).join("")
  )
}

test "a word is only matched with an equal one, and only once" (
  old: List<Token>,
  new: List<Token>,
) {
  (before, after) = (words_of(old), words_of(new))
  var used = Set<Size>()
  for at, source in sources(before, after) {
    if source is some(from) { expect before[from].key == after[at].key and used.add(from) }
  }
}

test "an unchanged text keeps every word in its place" (tokens: List<Token>) {
  text = words_of(tokens)
  for at, source in sources(text, text) { expect source == some(at) }
}
