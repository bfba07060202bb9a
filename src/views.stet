// How texts, their authors and their differences are shown.
import diff
import json { Json }
import ./credits { ContributionId, Passage }
import ./words

pub data PassageView { text: Text, contribution: ContributionId, author: Text }
pub PassageView is Json

pub fn of_passages(
  passages: [Passage],
  author_of: fn(ContributionId) -> Text,
) -> List<PassageView> {
  passages.map(passage => PassageView {
    text: passage.text,
    contribution: passage.origin,
    author: author_of(passage.origin),
  })
}

pub data Author { name: Text, words: Int }
pub Author is Json

// Those with the most words come first, and ties go by name.
pub fn authors(passages: [Passage], author_of: fn(ContributionId) -> Text) -> List<Author> {
  var counts = Map<Text, Int>()
  for passage in passages {
    counts.get_or_insert(author_of(passage.origin), 0) += words.split(passage.text).size
  }

  var listed = counts.map((name, count) => Author { name, words: count })
  listed.sort_by(author => (-author.words, author.name[..]))
  listed
}

pub type ChangeKind = same | removed | added
pub data Change { kind: ChangeKind, text: Text }
pub Change is Json

pub fn changes(before: [Passage], after: [Passage]) -> List<Change> {
  (old_text, new_text) = (credits.text_of(before), credits.text_of(after))
  diff.words(old_text, new_text).map(segment => Change {
    kind: match segment.kind {
      :same | :collapsed => :same
      :removed => :removed
      :added => :added
    },
    text: segment.text,
  })
}
