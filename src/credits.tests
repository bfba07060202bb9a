import ./places { Layout }

test "neighbors with one origin make one passage" {
  origins: List<Origin> = [Origin(1, 0), Origin(2, 1), Origin(1, 1), Origin(1, 7), Origin(1)]
  credited = Credited { words: words.split("Cats often purr, they say."), origins }
  expect credited.passages() == [
    Passage { text: "Cats ", origin: 1 },
    Passage { text: "often ", origin: 2 },
    Passage { text: "purr, they say.", origin: 1 },
  ]
}

type Choice = Int where 0 <= it < 19

const spellings = [
  "a",
  "7",
  " ",
  "\n",
  ".",
  "'",
  "\"",
  "東",
  "\u{301}",
  "\u{200b}",
  "🗼",
  "-",
  " €",
  "«",
  "|",
  "[",
  "]",
  "[1]",
  "[note 2]",
]

test "storing a text as passages keeps each word and its origin" (chosen: List<Choice>, run: u8) {
  text = chosen.map(choice => spellings[choice]).join("")
  split = words.split(text)
  credited = Credited {
    words: split,
    origins: List.filled_by(split.size, at => Origin(at / (run % 3 + 1), at + at / 5)),
  }

  expect text_of(credited.passages()) == text
  expect Credited.of(Layout.of(credited).divide(credited.passages())) == credited

  // Passages in formats 1 to 3 have no layout, and are split as they stand.
  expect Credited.of(unplaced(credited.passages()))
    == Credited { ..credited, origins: credited.contributions().map(id => Origin(id)) }
}

test "a sign isn't taken for a word because its line begins with an earlier word's mark" {
  split = words.split(each("a\n.[1] €.b", "a\n:[1] « = b"))
  text = Credited { words: split, origins: [Origin(1, 0), Origin(2, 0)] }
  expect Credited.of(text.pieces()) == text
}
