// Takes suppressed words out of a text.
import ./characters { Punctuation }
import ./credits { Origin, Piece }
import ./gaps
import ./openings { line_opening }
import ./seams { close_gap }
import ./spaces { is_all_space, without_space }

// What a removal puts around a piece that stays. An `end` takes the place of the space after it.
data Edges { lead: Punctuation = "", end: Punctuation? = none }

// The other pieces keep their words and origins. Only the space and punctuation at each seam
// change.
pub fn without(pieces: [Piece], is_suppressed: fn(Origin) -> Bool) -> List<Piece> {
  claim result.map(piece => piece.origin)
    == pieces.map(piece => piece.origin).filter(origin => not is_suppressed(origin))

  claim every at, piece in pieces.filter(piece => not is_suppressed(piece.origin)) {
    is_intact(piece.text, result[at].text)
  }

  edges = edges_of(credits.texts_of(pieces), pieces.map(it => is_suppressed(it.origin)))
  var kept = List<Piece>()
  spec var others: List<Piece> = []
  for done, piece in pieces {
    invariant others == pieces[..done].filter(piece => not is_suppressed(piece.origin))
    invariant kept.size == others.size
    invariant every at in 0..kept.size {
      kept[at].origin == others[at].origin and is_intact(others[at].text, kept[at].text)
    }

    if not is_suppressed(piece.origin) {
      kept.push(Piece { text: mended(piece.text, edges[done]), origin: piece.origin })
      spec others = others + [piece]
    }
  }

  kept
}

// All of `before` is still there, up to the space at its end, with only punctuation and space
// around it.
pub spec fn is_intact(before: [u8], after: [u8]) -> Bool {
  any lead: Punctuation, end: Punctuation, size: Size {
    size <= before.size
      and is_all_space(before[size..])
      and after == lead.bytes + before[..size] + end.bytes
  }
}

fn mended(text: Str, edges: Edges) -> Text {
  claim is_intact(text, result)

  body = if edges.end is none { text } else { without_space(text) }
  end: Punctuation = edges.end else ""
  proof stays_intact(text.bytes, edges.lead, body.size, end)
  edges.lead + body + end
}

proof fn stays_intact(before: [u8], lead: Punctuation, size: Size, end: Punctuation) {
  require size <= before.size and is_all_space(before[size..])

  claim is_intact(before, lead.bytes + before[..size] + end.bytes)
}

fn edges_of(texts: [Str], is_suppressed: [Bool]) -> List<Edges> {
  var edges = List.filled(texts.size, Edges {})
  for gap in gaps.find(texts, is_suppressed) {
    seam = close_gap(texts, gap)
    (has_before, has_next) = (gap.span.start > 0, gap.span.end < texts.size)

    // The next piece gets what begins its line, and the one before gets the rest.
    lead = if not has_before {
      seam[..]
    } else if has_next {
      line_opening(seam) else ""
    } else {
      ""
    }

    if has_before {
      edges[gap.span.start - 1].end = seam[..seam.size - lead.size]
    }

    if has_next { edges[gap.span.end].lead = lead }
  }

  edges
}
