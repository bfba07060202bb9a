// How words' origins are stored. Words that stood together usually stay together, so they're kept
// in runs.
import ./credits { ContributionId, Credited, Origin, Passage, Piece }

// `size` words that follow one another in their contribution, from `place` on.
pub data Run { contribution: ContributionId, place: Size?, voucher: Size?, size: Size }

pub spec fn Run.has(self, origin: Origin) -> Bool {
  origin.contribution == @contribution and origin.voucher == @voucher and match @place {
    some(first) => origin.place is some(place) and first <= place < first + @size
    none => origin.place is none and @size > 0
  }
}

pub spec fn any_has(runs: [Run], origin: Origin) -> Bool {
  any run in runs { run.has(origin) }
}

pub fn Run.origin_at(self, offset: Size) -> Origin {
  Origin {
    contribution: @contribution,
    place: @place.map(first => first + offset),
    voucher: @voucher,
  }
}

pub fn pack(origins: [Origin]) -> List<Run> {
  claim every origin: Origin { any_has(result, origin) == origins.has(origin) }

  var runs = List<Run>()
  for done, origin in origins {
    invariant every other: Origin { any_has(runs, other) == origins[..done].has(other) }

    if runs.last() is some(run) and run.origin_at(run.size) == origin {
      runs[runs.size - 1].size += 1
    } else {
      Origin { contribution, place, voucher } = origin
      runs.push(Run { contribution, place, voucher, size: 1 })
    }
  }

  runs
}

pub fn unpack(runs: [Run]) -> List<Origin> {
  claim every origin in result { any_has(runs, origin) }

  var origins = List<Origin>()
  origins.reserve(runs.sum(run => run.size))
  for run in runs {
    for offset in 0..run.size { origins.push(run.origin_at(offset)) }
  }

  origins
}

// Divides an edition's passages into words, by each one's size in bytes, and gives their origins.
pub data Layout { sizes: List<Size>, runs: List<Run> }

pub fn Layout.of(text: Credited) -> Layout {
  Layout { sizes: text.words.map(word => word.text.size), runs: pack(text.origins) }
}

pub fn Layout.of_pieces(pieces: [Piece]) -> Layout {
  Layout { sizes: pieces.map(piece => piece.text.size), runs: pack(pieces.map(it => it.origin)) }
}

pub fn Layout.divide(self, passages: [Passage]) -> List<Piece> {
  claim credits.signed_pieces(result) == credits.signed(passages)
  claim every piece in result {
    any_has(@runs, piece.origin) and passages.any(it => it.origin == piece.origin.contribution)
  }

  origins = unpack(@runs)
  var pieces = List<Piece>()
  for done, passage in passages {
    var start = 0
    while start < passage.text.size {
      invariant credits.signed_pieces(pieces)
        == credits.signed(passages[..done])
          + credits.sign(passage.text.bytes[..start], passage.origin)

      (end, origin) = (start + @sizes[pieces.size], origins[pieces.size])
      if origin.contribution != passage.origin { panic("a layout is made for its own edition") }
      pieces.push(Piece { text: passage.text[start..end], origin })
      start = end
    }
  }

  pieces
}
