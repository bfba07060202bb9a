type Piece = Int where 0 <= it < 6
const pieces = ["cat ", " ", "\n", "* ", hidden_mark, "—"]

test "an author is listed for their words, and for nothing else" (chosen: List<Piece>) {
  text = chosen.map(piece => pieces[piece]).join("")
  count = chosen.count(piece => piece == 0)
  listed = authors([PassageView { text, contribution: 1, author: "ann", hidden: false }])
  expect listed.map(author => author.words) == if count == 0 { [] } else { [count] }
}
