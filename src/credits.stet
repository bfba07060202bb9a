// A text together with the origin of each of its words.
import ./context { Context }
import ./words { Word }

// Contributions are numbered from 1 in the order they were published, so a lower one is older.
pub type ContributionId = Int

// Which word of which contribution a word is. `place` is its position in the edition that the
// contribution made, or none if data in formats 1 to 3 can't show that. A sign's may be one of
// upgrade/late_places.stet's instead.
//
// A word that a passage only grazed has its credit because its sentence has more from the same
// contribution. `voucher` is then the place of the nearest such word.
pub data Origin { contribution: ContributionId, place: Size?, voucher: Size? = none }

pub fn Origin.new(contribution: ContributionId, place: Size? = none) -> Origin {
  Origin { contribution, place }
}

// A run of whole words from one contribution. An edition is stored as a list of these, so there's
// no way to store a word with no credit, or with two.
pub data Passage { text: Text, origin: ContributionId }

// One word's text and origin. Where the places aren't known, it may be a whole passage.
pub data Piece { text: Text, origin: Origin }

fn context_at(pieces: [Piece], at: Size) -> Context {
  if at == 0 { :text_start } else { Context.after(pieces[at - 1].text) }
}

pub fn texts_of(pieces: [Piece]) -> List<Str> {
  claim result.flat_map(text => text.bytes) == pieces.flat_map(piece => piece.text.bytes)

  pieces.map(piece => piece.text[..])
}

pub fn unplaced(passages: [Passage]) -> List<Piece> {
  claim signed_pieces(result) == signed(passages)

  passages.map(passage => Piece { text: passage.text, origin: Origin(passage.origin) })
}

pub fn passages_of(pieces: [Piece]) -> List<Passage> {
  pieces
    .chunks_by(piece => piece.origin.contribution)
    .map(run => Passage { text: joined(run), origin: run[0].origin.contribution })
}

pub fn text_of(passages: [Passage]) -> Text {
  claim result == passages.flat_map(passage => passage.text.bytes)

  passages.map(passage => passage.text).join("")
}

// Each byte of a text, with its credit. That's the same however the text is divided up.
pub spec fn signed(passages: [Passage]) -> [(u8, ContributionId)] {
  passages.flat_map(passage => sign(passage.text.bytes, passage.origin))
}

pub spec fn signed_pieces(pieces: [Piece]) -> [(u8, ContributionId)] {
  pieces.flat_map(piece => sign(piece.text.bytes, piece.origin.contribution))
}

pub spec fn sign(bytes: [u8], origin: ContributionId) -> [(u8, ContributionId)] {
  bytes.map(byte => (byte, origin))
}

pub spec fn signed_words(text: [Word], origins: [Origin]) -> [(u8, ContributionId)] {
  decreases text.size

  if text.size == 0 or origins.size == 0 { return [] }
  (word, origin) = (text[text.size - 1], origins[origins.size - 1])
  signed_words(text[..text.size - 1], origins[..origins.size - 1])
    + sign(word.text.bytes, origin.contribution)
}

fn joined(pieces: [Piece]) -> Text {
  claim result == pieces.flat_map(piece => piece.text.bytes)

  pieces.map(piece => piece.text).join("")
}

// A text word by word, which is how it's traced.
pub data Credited { words: List<Word>, origins: List<Origin> } where words.size == origins.size

pub fn Credited.of(pieces: [Piece]) -> Credited {
  claim signed_words(result.words, result.origins) == signed_pieces(pieces)

  var all_words = List<Word>(), origins = List<Origin>()
  for done, piece in pieces {
    invariant signed_words(all_words, origins) == signed_pieces(pieces[..done])

    split = words.split(piece.text, context_at(pieces, done))
    spec all_split = split
    for at, word in take split {
      invariant signed_words(all_words, origins)
        == signed_pieces(pieces[..done])
          + sign(words.bytes_of(all_split[..at]), piece.origin.contribution)

      all_words.push(word)
      origins.push(piece.origin)
    }
  }

  Credited { words: all_words, origins }
}

pub fn Credited.contributions(self) -> List<ContributionId> {
  @origins.map(origin => origin.contribution)
}

pub fn Credited.pieces(self) -> List<Piece> {
  List.filled_by(@words.size, at => Piece { text: @words[at].text, origin: @origins[at] })
}

pub fn Credited.passages(self) -> List<Passage> {
  claim signed(result) == signed_words(@words, @origins)
  claim result.flat_map(passage => passage.text.bytes) == words.bytes_of(@words)
  claim every origin in @origins { result.any(passage => passage.origin == origin.contribution) }
  claim every passage in result {
    @origins.any(origin => origin.contribution == passage.origin)
  }

  var passages = List<Passage>()
  for at, word in @words {
    invariant signed(passages) == signed_words(@words[..at], @origins[..at])
    invariant passages.flat_map(passage => passage.text.bytes) == words.bytes_of(@words[..at])
    invariant every origin in @origins[..at] {
      passages.any(passage => passage.origin == origin.contribution)
    }

    if passages.last()?.origin == some(@origins[at].contribution) {
      passages[passages.size - 1].text.add(word.text)
    } else {
      passages.push(Passage { text: word.text, origin: @origins[at].contribution })
    }
  }

  passages
}
