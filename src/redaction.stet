// Keeps suppressed words from readers.
import ./credits { Origin, Passage, Piece }

pub type Blank = Text where it.is_blank()

// All that's left of a hidden passage is the space after it, so that paragraphs stay apart.
pub type Shown = visible(Passage) | hidden(Blank)

// A passage, or as much of one as is all suppressed or all not.
pub data Part { passage: Passage, is_suppressed: Bool }

pub fn parts_of(pieces: [Piece], is_suppressed: fn(Origin) -> Bool) -> List<Part> {
  var parts = List<Part>()
  for piece in pieces {
    (origin, is_hidden) = (piece.origin.contribution, is_suppressed(piece.origin))
    if parts.last() is some(last)
        and last.passage.origin == origin
        and last.is_suppressed == is_hidden {
      parts[parts.size - 1].passage.text.add(piece.text)
    } else {
      parts.push(Part { passage: Passage { text: piece.text, origin }, is_suppressed: is_hidden })
    }
  }

  parts
}

pub fn redact(parts: [Part]) -> List<Shown> {
  parts.map(part => {
    if part.is_suppressed {
      :hidden(space_after(part.passage.text))
    } else {
      :visible(part.passage)
    }
  })
}

pub fn space_after(text: Str) -> Str { text[text.trim_end().size..] }
