// A text together with the origin of each of its words.
import ./words { Word }

// Contributions are numbered from 1 in the order they were published, so a lower one is older.
pub type ContributionId = Int

// A run of whole words that have one origin. An edition is stored as a list of these, so there's no
// way to store a word with no origin, or with two.
pub data Passage { text: Text, origin: ContributionId }

pub fn text_of(passages: [Passage]) -> Text { passages.map(passage => passage.text).join("") }

// The same text word by word, which is how it's traced.
pub data Credited { words: List<Word>, origins: List<ContributionId> }
  where words.size == origins.size

pub fn Credited.of(passages: [Passage]) -> Credited {
  var all_words = List<Word>(), origins = List<ContributionId>()
  for passage in passages {
    for word in take words.split(passage.text) {
      all_words.push(word)
      origins.push(passage.origin)
    }
  }

  Credited { words: all_words, origins }
}

pub fn Credited.passages(self) -> List<Passage> {
  var passages = List<Passage>()
  for at, word in @words {
    if passages.last()?.origin == some(@origins[at]) {
      passages[passages.size - 1].text.add(word.text)
    } else {
      passages.push(Passage { text: word.text, origin: @origins[at] })
    }
  }

  passages
}
