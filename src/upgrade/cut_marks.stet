// Formats 1 and 2 took footnote marks for words, so a piece may end inside one. An upgrade leaves
// that as it is, since no credit may change. So the mark is mended whenever words are counted,
// traced or removed.
import ../context { Context }
import ../credits { Piece }
import ../marks { without_marks }
import ./resplitting { split_as_one }

// Gives each mark that's cut up to the piece that its word begins in.
pub fn with_whole_marks(take pieces: List<Piece>) -> List<Piece> {
  claim result.flat_map(it => it.text.bytes) == (old pieces).flat_map(it => it.text.bytes)
  claim if are_marks_whole(credits.texts_of(old pieces)) { result == old pieces }

  texts = credits.texts_of(pieces)
  if are_marks_whole(texts) { return pieces }
  split_as_one(texts, :first_byte)
    .map(((word, at)) => Piece { text: word.text, origin: pieces[at].origin })
}

pub fn are_marks_whole(texts: [Str]) -> Bool {
  if texts.all(text => not text.has('[')) { return true }
  each_without = List.filled_by(texts.size, at => {
    without_marks(texts[at], if at == 0 { :text_start } else { Context.after(texts[at - 1]) })
  })

  each_without.join("") == without_marks(texts.join(""))
}
