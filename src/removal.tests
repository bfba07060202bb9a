import random
import ./credits { Credited }
import ./sentences { sentences_in }
import ./words

// Every second part is suppressed.
fn cut(parts: [Str]) -> Text {
  pieces = List.filled_by(parts.size, at => Piece { text: parts[at], origin: Origin(at) })
  text_of(without(pieces, origin => origin.contribution % 2 == 1))
}

fn text_of(pieces: [Piece]) -> Text { pieces.map(piece => piece.text).join("") }

test "what a removal leaves reads as well as it can" {
  expect cut(["Cats purr. ", "Stolen words. ", "They hunt."]) == "Cats purr. They hunt."
  expect cut(["Cats sit ", "on stolen mats. ", "They hunt."]) == "Cats sit. They hunt."
  expect cut(["Cats purr. ", "Stolen words.\n\n", "Diet"]) == "Cats purr.\n\nDiet"
  expect cut(["Diet\n\n", "Stolen words. ", "They hunt."]) == "Diet\n\nThey hunt."
  expect cut(["Cats purr.\n\n", "Stolen words."]) == "Cats purr."
}

test "a sentence or a paragraph that ended inside the removed words still ends" {
  expect cut(["Cats sit ", "on mats. Sleek ", "dogs run."]) == "Cats sit. dogs run."
  expect cut(["Cats sit. ", "They do.\n\nSleek ", "dogs run."]) == "Cats sit.\n\ndogs run."
}

test "a sentence keeps its stop, whatever it's written in and whatever followed that" {
  expect cut(["Cats sit ", `on "stolen mats." `, "They hunt."]) == "Cats sit. They hunt."
  expect cut(["Cats sit (a lot) ", "on mats. ", "They hunt."]) == "Cats sit (a lot). They hunt."
  expect cut(["बिल्ली सोती है ", "यहाँ पर। ", "कुत्ता भागता है।"]) == "बिल्ली सोती है। कुत्ता भागता है।"
  expect cut(["猫", "東！", "犬"]) == "猫！犬"
}

test "raised digits stay after their stop, and need no other" {
  expect cut(["Cats sit ", "on mats.¹ ", "They hunt."]) == "Cats sit. They hunt."
  expect cut(["Cats sit ", "on mats.", "¹ They hunt."]) == "Cats sit.¹ They hunt."
  expect cut(["Cats sit.¹ ", "They do. ", "They hunt."]) == "Cats sit.¹ They hunt."
  expect cut(["It has 5 m² ", "of mats. ", "They hunt."]) == "It has 5 m². They hunt."
}

test "no stop is put after a comma, a dash or another stop" {
  before = each("Cats sit, ", "Cats sit — ", `Cats "sit." `)
  expect cut([before, "on mats. ", "They hunt."]) == "{before}They hunt."
}

test "the words on either side don't run together" {
  expect cut(["cat", "東", "dog"]) == "cat dog"
  expect cut(["猫", "東", "犬"]) == "猫犬"
  expect cut(["cat .[1][", "東", "a]"]) == "cat .[1][ a]"
}

test "a sentence that loses its last words still ends" {
  before =
    each("cat ", "7 ", "cafe\u{301} ", "है ", "(cat) ", "“cat” ", `"cat" `, "5% ", "🗼 ", "猫")
  for stop in [".", "!", "?", "?!", "。", "！", "？", "।", "؟"] {
    for after in [" ", `" `, ") ", "’” ", " — "] {
      left = words.split(cut(["Go. {before}", "東{stop}{after}", "Owls hoot."]))
      expect sentences_in(left).map(span => span.size()) == [1, 1, 2]
    }
  }
}

test "a sign can take a stop, and stays apart from the next word" {
  expect cut(["It costs 5 ", "or 6 ", "€ ", "or more. ", "Go."]) == "It costs 5 €. Go."
  expect cut(["5 €", "🗼", "each"]) == "5 € each"
}

test "a table keeps its bars and its cells of punctuation, but a link is no table" {
  expect cut(["| Hale ", "mill. | — | Doom | ", "1840 |"]) == "| Hale. | — | | 1840 |"
  expect cut(["Hale ", "mill | ", "1840"]) == "Hale | 1840"
  expect cut(["See ", "[[Hale|the mill]] ", "here."]) == "See here."
}

test "a heading keeps its closing marks, and a word its own" {
  expect cut(["== See ", "also ==\n", "Mills"]) == "== See ==\nMills"
  expect cut(["# Languages ", "like C#\n", "Mills"]) == "# Languages\nMills"
}

type Choice = Int where 0 <= it < 16

const spellings = [
  "a",
  "7",
  " ",
  "\n",
  ".",
  "'",
  "\"",
  "東",
  "\u{301}",
  "\u{200b}",
  "🗼",
  ",",
  "[",
  "]",
  "[1]",
  "[note 2]",
]

test "a removal leaves exactly the other words, with their origins" (
  chosen: List<Choice>,
  seed: u64,
) {
  var rng = random.new(seed)
  split = words.split(chosen.map(choice => spellings[choice]).join(""))
  origins = List.filled_by(split.size, at => Origin(rng.below(3), at))
  left = without(Credited { words: split, origins }.pieces(), origin => origin.contribution == 0)

  others = List.filled_by(split.size, at => at).filter(at => origins[at].contribution != 0)
  expect words.split(text_of(left)).map(word => word.key) == others.map(at => split[at].key)
  expect Credited.of(left).origins == others.map(at => origins[at])
}
