// How texts, their authors and their differences are shown. All of it works from redacted texts,
// so not even the shape of a comparison depends on a hidden word.
import diff
import json { Json }
import unicode
import ./credits { ContributionId, Passage }
import ./redaction { Shown }
import ./words

// It has no letters, so a draft that leaves it in adds no word.
const hidden_mark = "[…]"

// Hidden words have no contribution and no author.
pub data PassageView { text: Text, contribution: ContributionId?, author: Text?, hidden: Bool }
pub PassageView is Json

pub fn of_passages(shown: [Shown], author_of: fn(ContributionId) -> Text) -> List<PassageView> {
  with_one_mark_per_gap(shown).map(part => match part {
    :visible(passage) => PassageView {
      text: passage.text,
      contribution: passage.origin,
      author: author_of(passage.origin),
      hidden: false,
    }
    :hidden(_) => PassageView {
      text: text_of(part),
      contribution: none,
      author: none,
      hidden: true,
    }
  })
}

pub fn whole_text(shown: [Shown]) -> Text {
  with_one_mark_per_gap(shown).map(part => text_of(part)).join("")
}

fn text_of(part: Shown) -> Text {
  match part {
    :visible(passage) => passage.text
    :hidden(space) => "{hidden_mark}{space}"
  }
}

fn with_one_mark_per_gap(shown: [Shown]) -> List<Shown> {
  var parts = List<Shown>()
  for part in shown {
    if part is :hidden(_) and parts.last() is some(:hidden(_)) { _ = parts.pop() }
    parts.push(part)
  }

  parts
}

pub data Author { name: Text, words: Int }
pub Author is Json

// Those with the most words come first, and ties go by name.
pub fn authors(passages: [PassageView]) -> List<Author> {
  var counts = Map<Text, Int>()
  for visible in passages.split_where(passage => passage.hidden) {
    numbered = List.filled_by(visible.size, at => Passage { text: visible[at].text, origin: at })
    for piece in credits.with_whole_marks(credits.unplaced(numbered)) {
      name = visible[piece.origin.contribution].author else continue
      count = words.count(piece.text)
      if count > 0 { counts.get_or_insert(name, 0) += count }
    }
  }

  var listed = counts.map((name, count) => Author { name, words: count })
  listed.sort_by(author => (-author.words, author.name[..]))
  listed
}

const excerpt_words = 12

// What a contribution brought in.
pub data Summary { words: Int, excerpt: Text }

// `edition` is the one that contribution `id` made.
pub fn summary(edition: [Shown], id: ContributionId) -> Summary {
  // Both come from the contribution's own runs, and from nothing else.
  claim result.words == runs_from(edition, id).map(run => words.count(run)).sum()
  claim if result.words == 0 {
    result.excerpt == ""
  } else {
    any run in runs_from(edition, id) { result.excerpt == excerpt_of(run) }
  }

  runs = runs_from(edition, id)
  counts = runs.map(run => words.count(run))
  total = counts.sum()
  if total == 0 { return Summary { words: 0, excerpt: "" } }
  longest = counts.find_max_by(count => count) else panic("some run has a word")
  Summary { words: total, excerpt: excerpt_of(runs[longest]) }
}

fn excerpt_of(run: Str) -> Text { unicode.trim(words.beginning(run, excerpt_words)) }

// Returns the text of each unbroken run of a contribution's words. As in an author list, only those
// that can be seen count.
fn runs_from(edition: [Shown], id: ContributionId) -> List<Text> {
  edition.split_where(part => part is :hidden(_)).flat_map(stretch => {
    visible = stretch.filter_map(part => if part is :visible(passage) { passage } else { none })
    credits.runs_from(visible, id)
  })
}

pub type ChangeKind = same | removed | added
pub data Change { kind: ChangeKind, text: Text }
pub Change is Json

pub fn changes(before: [Shown], after: [Shown]) -> List<Change> {
  (old_text, new_text) = (whole_text(before), whole_text(after))
  diff.words(old_text, new_text).map(segment => Change {
    kind: match segment.kind {
      :same | :collapsed => :same
      :removed => :removed
      :added => :added
    },
    text: segment.text,
  })
}
