// Formats 1 and 2 took footnote marks for words, so a piece may end inside one. An upgrade leaves
// that as it is, since no credit may change. So the mark is mended whenever words are counted,
// traced or removed.
import ../context { Context }
import ../credits { Passage, Piece }
import ../marks { without_marks }
import ../redaction { Shown }
import ../visible { Seen }
import ./resplitting { split_as_one }

// Gives each mark that's cut up to the piece that its word begins in.
pub fn with_whole_marks(take pieces: List<Piece>) -> List<Piece> {
  claim result.flat_map(it => it.text.bytes) == (old pieces).flat_map(it => it.text.bytes)
  claim if are_marks_whole(credits.texts_of(old pieces)) { result == old pieces }

  texts = credits.texts_of(pieces)
  if are_marks_whole(texts) { return pieces }

  var mended = List<Piece>()
  for (word, at) in split_as_one(texts, :first_byte) {
    mended.push(Piece { text: word.text, origin: pieces[at].origin })
  }

  mended
}

// The same, for an edition as readers see it. What shows of a mark after hidden words has no word
// to go back to, so it stays as words of its own.
pub fn seen_with_whole_marks(edition: [Shown]) -> List<Seen> {
  split_as_one(texts_to_split(edition), :first_byte).map(((word, at)) => Seen {
    passage: if edition[at] is :visible(it) {
      Passage { text: word.text, origin: it.origin }
    } else {
      none
    },
    next_context: Context.after(word.text),
  })
}

pub fn are_shown_whole(edition: [Shown]) -> Bool { are_marks_whole(texts_to_split(edition)) }

// A mask is only punctuation, which would join the word before it. So a word takes its place.
// That joins a word that it touches too, which is the stray "x" in README.md's Limits.
fn texts_to_split(edition: [Shown]) -> List<Str> {
  edition.map(part => match part {
    :visible(passage) => passage.text[..]
    :hidden(mask) => if mask.ends_with("\n") { "x\n" } else { "x " }
  })
}

fn are_marks_whole(texts: [Str]) -> Bool {
  if texts.all(text => not text.has('[')) { return true }
  each_without = List.filled_by(texts.size, at => {
    without_marks(texts[at], if at == 0 { :text_start } else { Context.after(texts[at - 1]) })
  })

  each_without.join("") == without_marks(texts.join(""))
}
