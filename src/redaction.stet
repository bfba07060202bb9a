// Keeps suppressed words from readers.
import ./credits { ContributionId, Origin, Passage, Piece }

pub type Blank = Text where it.is_blank()

// All that's left of a hidden passage is the space after it, so that paragraphs stay apart.
pub type Shown = visible(Passage) | hidden(Blank)

// A passage, or as much of one as is all suppressed or all not.
pub data Part { passage: Passage, is_suppressed: Bool }

pub spec fn signed_parts(parts: [Part]) -> [(u8, ContributionId)] {
  parts.flat_map(part => credits.sign(part.passage.text.bytes, part.passage.origin))
}

// Says of each byte whether it's suppressed.
pub spec fn verdicts(parts: [Part]) -> [Bool] {
  parts.flat_map(part => for_each_byte(part.passage.text.bytes, part.is_suppressed))
}

pub spec fn for_each_byte(bytes: [u8], verdict: Bool) -> [Bool] { bytes.map(_ => verdict) }

pub fn parts_of(pieces: [Piece], is_suppressed: fn(Origin) -> Bool) -> List<Part> {
  claim signed_parts(result) == credits.signed_pieces(pieces)
  claim verdicts(result)
    == pieces.flat_map(piece => for_each_byte(piece.text.bytes, is_suppressed(piece.origin)))
  claim every part in result {
    any piece in pieces {
      piece.origin.contribution == part.passage.origin
        and is_suppressed(piece.origin) == part.is_suppressed
    }
  }

  var parts = List<Part>()
  for done, piece in pieces {
    invariant signed_parts(parts) == credits.signed_pieces(pieces[..done])
    invariant verdicts(parts)
      == pieces[..done].flat_map(it => for_each_byte(it.text.bytes, is_suppressed(it.origin)))

    (origin, is_hidden) = (piece.origin.contribution, is_suppressed(piece.origin))
    if parts.last() is some(last)
        and last.passage.origin == origin
        and last.is_suppressed == is_hidden {
      parts[parts.size - 1].passage.text.add(piece.text)
    } else {
      parts.push(Part { passage: Passage { text: piece.text, origin }, is_suppressed: is_hidden })
    }
  }

  parts
}

pub fn redact(parts: [Part]) -> List<Shown> {
  parts.map(part => {
    if part.is_suppressed {
      :hidden(space_after(part.passage.text))
    } else {
      :visible(part.passage)
    }
  })
}

pub fn space_after(text: Str) -> Str { text[text.trim_end().size..] }
