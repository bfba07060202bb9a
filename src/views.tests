import ./credits { Passage }
import ./redaction { hidden_mark }

type Piece = Int where 0 <= it < 6
const pieces = ["cat ", " ", "\n", "* ", hidden_mark, "—"]

test "an author is listed for their words, and for nothing else" (chosen: List<Piece>) {
  text = chosen.map(piece => pieces[piece]).join("")
  count = chosen.count(piece => piece == 0)
  listed = authors([Shown.visible(Passage { text, origin: 1 })], _ => "ann")
  expect listed.map(author => author.words) == if count == 0 { [] } else { [count] }
}

// The texts take turns to be contribution 1's and contribution 2's.
fn summary_of(texts: [Str]) -> (Int, Text) {
  edition =
    List.filled_by(texts.size, at => Shown.visible(Passage { text: texts[at], origin: 1 + at % 2 }))
  found = summary(edition, 1)
  (found.words, found.excerpt)
}

test "an excerpt is from the run with the most words, and the earliest of those" {
  expect summary_of(["Extraordinarily ", "x ", "a b ", "x ", "c d"]) == (5, "a b")
}

test "an excerpt ends with its twelfth word's punctuation and marks" {
  eleven = "1 2 3 4 5 6 7 8 9 10 11"
  expect summary_of(["{eleven} don't.[citation needed] “Next"])
    == (13, "{eleven} don't.[citation needed]")
  expect summary_of(["{eleven} 3.14"]) == (12, "{eleven} 3.14")
}

test "an excerpt keeps its spacing, but has no space of any kind at either end" {
  expect summary_of(["\n\u{3000}“Cats,”  purr.\n\nOwls!\u{a0}\n"]) == (3, "“Cats,”  purr.\n\nOwls!")
}

test "an excerpt doesn't begin with the bullet of a line that it only joined" {
  expect summary_of(["", "- a wheel\n", "- supposedly ", "a tower"]) == (1, "supposedly")
}

test "punctuation alone has no words, and no excerpt" {
  expect summary_of([each("", " ", "* —", hidden_mark)]) == (0, "")
}

type Choice = Int where 0 <= it < 17

const spellings = [
  "a",
  "7",
  " ",
  "\n",
  ".",
  "'",
  "“",
  "東",
  "ก",
  " €",
  "\u{301}",
  "🗼",
  "[",
  "]",
  "1]",
  "[1]",
  "[note 2]",
]

// A passage may begin anywhere, even inside a mark, as in formats 1 and 2.
test "a contribution has as many words as the author list gives it" (
  parts: List<(List<Choice>, Bool?)>,
) {
  var edition = List<Shown>()
  for (chosen, is_own) in parts {
    text = chosen.map(choice => spellings[choice]).join("")
    origin = if is_own == some(true) { 1 } else { 2 }
    if is_own is none {
      edition.push(:hidden(" "))
    } else if edit edition.last() is some(:visible(last)) and last.origin == origin {
      last.text.add(text)
    } else {
      edition.push(:visible(Passage { text, origin }))
    }
  }

  listed = authors(edition, origin => "{origin}")
  expect summary(edition, 1).words == (listed.first_where(it => it.name == "1")?.words else 0)
}

// Formats 1 and 2 could give "?[1]" to whoever numbered the mark in "Quoi ?[1]".
test "a line still begins after a cut-up mark that goes back to a hidden word" {
  edition: List<Shown> = [:hidden("[…] "), :visible(Passage { text: "?[1]\n+ Non", origin: 1 })]
  expect summary(edition, 1) == Summary { words: 1, excerpt: "Non" }
  expect authors(edition, _ => "ann") == [Author { name: "ann", words: 1 }]
}
