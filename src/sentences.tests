import ./words { split }

pub fn sentence_sizes(text: Str) -> List<Size> {
  sentences_in(split(text)).map(span => span.size())
}

test "a sentence ends at a stop or at the end of a line" {
  expect sentence_sizes("History\nCats purr. Do \"dogs bark?\" See example.com now") == [1, 2, 3, 4]
  expect sentence_sizes("猫だ。犬だ。") == [2, 2]
  expect sentence_sizes("").is_empty()
}

test "a stop doesn't end a sentence that has only a line's number, capitals or titles so far" {
  expect sentence_sizes("Go:\n3. Dr. J. R. Hale came. St. Ives. U.S. mills") == [1, 6, 2, 3]
  expect sentence_sizes("3.\nDr.\nA.\nGo") == [1, 1, 1, 1]
  expect sentence_sizes("Go. 3. Ask Dr. Hale. a. Gen. Lee. AB. 3rd. Go")
    == [1, 1, 2, 1, 1, 1, 1, 1, 1, 1]
}

test "raised digits and a space end the sentence whose stop they follow" {
  expect sentence_sizes("Cats purr.¹ Dogs bark.\"²,³ 猫。⁴ Go") == [3, 4, 2, 1]
  expect sentence_sizes("It has 5 m² and x.¹y too") == [8]
}

test "the space inside a mark doesn't end a sentence" {
  expect sentence_sizes("See example.[note 3]com now") == [4]
}

test "a sentence that has begun ends at its next stop, even one after a title" {
  expect rest_of_sentence("on mats.¹ They hunt.") == "on mats.¹ "
  expect rest_of_sentence("Dr. Hale came.") == "Dr. "
  expect rest_of_sentence(". They hunt.") == ". "
}
