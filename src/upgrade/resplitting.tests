test "a word whose bullet is in the text before goes by its anchor" {
  texts: List<Str> = ["a\n- ", "", "b"]
  expect split_as_one(texts, :first_letter).map(it => it.1) == [0, 2]
  expect split_as_one(texts, :first_byte).map(it => it.1) == [0, 0]
}
