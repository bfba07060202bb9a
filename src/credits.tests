test "neighbors with one origin make one passage" {
  credited = Credited { words: words.split("Cats often purr, they say."), origins: [1, 2, 1, 1, 1] }
  expect credited.passages() == [
    Passage { text: "Cats ", origin: 1 },
    Passage { text: "often ", origin: 2 },
    Passage { text: "purr, they say.", origin: 1 },
  ]
}

type Piece = Int where 0 <= it < 16

const pieces = [
  "a",
  "7",
  " ",
  "\n",
  ".",
  "'",
  "\"",
  "東",
  "\u{301}",
  "\u{200b}",
  "🗼",
  "-",
  "[",
  "]",
  "[1]",
  "[note 2]",
]

test "storing a text as passages keeps each word and its origin" (chosen: List<Piece>, run: u8) {
  text = chosen.map(piece => pieces[piece]).join("")
  split = words.split(text)
  credited = Credited {
    words: split,
    origins: List.filled_by(split.size, at => at / (run % 3 + 1)),
  }

  expect text_of(credited.passages()) == text
  expect Credited.of(credited.passages()) == credited
}

test "a mark that's cut anywhere goes back to its word, and no word changes hands" {
  parts = each(["Cats.[", "1] Dogs.[", "2]"], ["Cats[note ", "1][a] Dogs ", "?[2]"])
  cut = List.filled_by(3, at => Passage { text: parts[at], origin: at })
  mended = with_whole_marks(cut)
  expect text_of(mended) == text_of(cut)
  expect mended.map(passage => (words.split(passage.text).map(word => word.key), passage.origin))
    == [(["cats"], 0), (["dogs"], 1)]
}
