// Keeps suppressed words from readers.
import ./characters { Punctuation }
import ./credits { ContributionId, Origin, Passage, Piece }
import ./gaps { Cut }

// It has no letters, so a draft that leaves it in adds no word.
pub const hidden_mark = "[…]"

// A hidden passage has a mask in its place, which is marks and whatever lays out its lines.
pub type Shown = visible(Passage) | hidden(Punctuation)

// A passage, or as much of one as is all suppressed or all not.
pub data Part { passage: Passage, is_suppressed: Bool }

pub spec fn signed_parts(parts: [Part]) -> [(u8, ContributionId)] {
  parts.flat_map(part => credits.sign(part.passage.text.bytes, part.passage.origin))
}

// Says of each byte whether it's suppressed.
pub spec fn verdicts(parts: [Part]) -> [Bool] {
  parts.flat_map(part => for_each_byte(part.passage.text.bytes, part.is_suppressed))
}

pub spec fn for_each_byte(bytes: [u8], verdict: Bool) -> [Bool] { bytes.map(_ => verdict) }

pub fn parts_of(pieces: [Piece], is_suppressed: fn(Origin) -> Bool) -> List<Part> {
  claim signed_parts(result) == credits.signed_pieces(pieces)
  claim verdicts(result)
    == pieces.flat_map(piece => for_each_byte(piece.text.bytes, is_suppressed(piece.origin)))
  claim every part in result {
    any piece in pieces {
      piece.origin.contribution == part.passage.origin
        and is_suppressed(piece.origin) == part.is_suppressed
    }
  }

  var parts = List<Part>()
  for done, piece in pieces {
    invariant signed_parts(parts) == credits.signed_pieces(pieces[..done])
    invariant verdicts(parts)
      == pieces[..done].flat_map(it => for_each_byte(it.text.bytes, is_suppressed(it.origin)))

    (origin, is_hidden) = (piece.origin.contribution, is_suppressed(piece.origin))
    if parts.last() is some(last)
        and last.passage.origin == origin
        and last.is_suppressed == is_hidden {
      parts[parts.size - 1].passage.text.add(piece.text)
    } else {
      parts.push(Part { passage: Passage { text: piece.text, origin }, is_suppressed: is_hidden })
    }
  }

  parts
}

pub fn redact(parts: [Part]) -> List<Shown> {
  masks = masks_of(parts)
  List.filled_by(parts.size, at => {
    if parts[at].is_suppressed { :hidden(masks[at]) } else { :visible(parts[at].passage) }
  })
}

// Where several suppressed parts are in a row, the last has the mask for them all.
pub fn masks_of(parts: [Part]) -> List<Punctuation> {
  claim result.size == parts.size

  var masks = List.filled<Punctuation>(parts.size, "")
  for gap in gaps.find(parts.map(it => it.passage.text[..]), parts.map(it => it.is_suppressed)) {
    masks[gap.span.end - 1] = gap.lead + gap.cuts.map(cut => masked(cut)).join("")
  }

  masks
}

// A reader is shown only the ASCII space that hidden words end in. That's less than
// `spaces.space_after`, which a removal goes by.
fn masked(cut: Cut) -> Text {
  "{hidden_mark}{cut.text[cut.text.trim_end().size..]}{cut.rest}"
}
