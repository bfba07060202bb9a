// A text together with the origin of each of its words.
import ./words { Word }

// Contributions are numbered from 1 in the order they were published, so a lower one is older.
pub type ContributionId = Int

// A run of whole words that have one origin. An edition is stored as a list of these, so there's no
// way to store a word with no origin, or with two.
pub data Passage { text: Text, origin: ContributionId }

pub fn text_of(passages: [Passage]) -> Text {
  claim result == passages.flat_map(passage => passage.text.bytes)

  passages.map(passage => passage.text).join("")
}

// Each byte of a text, with its origin. That's the same however the text is divided up.
pub spec fn signed(passages: [Passage]) -> [(u8, ContributionId)] {
  passages.flat_map(passage => sign(passage.text.bytes, passage.origin))
}

spec fn sign(bytes: [u8], origin: ContributionId) -> [(u8, ContributionId)] {
  bytes.map(byte => (byte, origin))
}

pub spec fn signed_words(text: [Word], origins: [ContributionId]) -> [(u8, ContributionId)] {
  decreases text.size

  if text.size == 0 or origins.size == 0 { return [] }
  (word, origin) = (text[text.size - 1], origins[origins.size - 1])
  signed_words(text[..text.size - 1], origins[..origins.size - 1]) + sign(word.text.bytes, origin)
}

// An earlier release took footnote marks for words, so its passages may end inside one. This gives
// each such mark to the passage that its word begins in.
pub fn with_whole_marks(take passages: List<Passage>) -> List<Passage> {
  claim result.flat_map(it => it.text.bytes) == (old passages).flat_map(it => it.text.bytes)
  claim if are_marks_whole(old passages) { result == old passages }

  if are_marks_whole(passages) { passages } else { by_first_bytes(passages).passages() }
}

// Splits the passages as one text, and gives each word the origin of its first byte.
fn by_first_bytes(passages: [Passage]) -> Credited {
  claim words.bytes_of(result.words) == passages.flat_map(passage => passage.text.bytes)

  split = words.split(text_of(passages))
  byte_origins = passages.flat_map(passage => List.filled(passage.text.size, passage.origin))
  var origins = List<ContributionId>(), start = 0
  for word in split {
    origins.push(byte_origins[start])
    start += word.text.size
  }

  Credited { words: split, origins }
}

fn are_marks_whole(passages: [Passage]) -> Bool {
  passages.map(passage => words.without_marks(passage.text)).join("")
    == words.without_marks(text_of(passages))
}

// The same text word by word, which is how it's traced.
pub data Credited { words: List<Word>, origins: List<ContributionId> }
  where words.size == origins.size

pub fn Credited.of(passages: [Passage]) -> Credited {
  claim signed_words(result.words, result.origins) == signed(passages)

  var all_words = List<Word>(), origins = List<ContributionId>()
  for done, passage in passages {
    invariant signed_words(all_words, origins) == signed(passages[..done])

    split = words.split(passage.text)
    spec all_split = split
    for at, word in take split {
      invariant signed_words(all_words, origins)
        == signed(passages[..done]) + sign(words.bytes_of(all_split[..at]), passage.origin)

      all_words.push(word)
      origins.push(passage.origin)
    }
  }

  Credited { words: all_words, origins }
}

pub fn Credited.passages(self) -> List<Passage> {
  claim signed(result) == signed_words(@words, @origins)
  claim result.flat_map(passage => passage.text.bytes) == words.bytes_of(@words)
  claim every origin in @origins { result.any(passage => passage.origin == origin) }
  claim every passage in result { @origins.has(passage.origin) }

  var passages = List<Passage>()
  for at, word in @words {
    invariant signed(passages) == signed_words(@words[..at], @origins[..at])
    invariant passages.flat_map(passage => passage.text.bytes) == words.bytes_of(@words[..at])
    invariant every origin in @origins[..at] { passages.any(passage => passage.origin == origin) }

    if passages.last()?.origin == some(@origins[at]) {
      passages[passages.size - 1].text.add(word.text)
    } else {
      passages.push(Passage { text: word.text, origin: @origins[at] })
    }
  }

  passages
}
