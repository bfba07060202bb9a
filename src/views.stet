// How texts, their authors and their differences are shown. All of it works from redacted texts,
// so not even the shape of a comparison depends on a hidden word.
import diff
import json { Json }
import unicode
import ./characters
import ./credits { ContributionId, Passage, Stretch }
import ./openings
import ./redaction { Shown }
import ./upgrade/cut_marks { with_whole_marks }
import ./words

// Hidden words have no contribution and no author.
pub data PassageView { text: Text, contribution: ContributionId?, author: Text?, hidden: Bool }
pub PassageView is Json

pub fn of_passages(shown: [Shown], author_of: fn(ContributionId) -> Text) -> List<PassageView> {
  with_one_mark_per_gap(shown).map(part => match part {
    :visible(passage) => PassageView {
      text: passage.text,
      contribution: passage.origin,
      author: author_of(passage.origin),
      hidden: false,
    }
    :hidden(_) => PassageView {
      text: text_of(part),
      contribution: none,
      author: none,
      hidden: true,
    }
  })
}

pub fn whole_text(shown: [Shown]) -> Text {
  with_one_mark_per_gap(shown).map(part => text_of(part)).join("")
}

fn text_of(part: Shown) -> Text {
  match part {
    :visible(passage) => passage.text
    :hidden(mask) => mask
  }
}

fn with_one_mark_per_gap(shown: [Shown]) -> List<Shown> {
  var parts = List<Shown>()
  for part in shown {
    if part is :hidden(_) and parts.last() is some(:hidden(_)) { _ = parts.pop() }
    parts.push(part)
  }

  parts
}

pub data Author { name: Text, words: Int }
pub Author is Json

// Those with the most words come first, and ties go by name.
pub fn authors(passages: [PassageView]) -> List<Author> {
  var counts = Map<Text, Int>()
  numbered = List.filled_by(passages.size, at => Passage {
    text: if passages[at].hidden { stand_in(passages[at].text) } else { passages[at].text[..] },
    origin: at,
  })

  pieces = with_whole_marks(credits.unplaced(numbered))
  for at, piece in pieces {
    name = passages[piece.origin.contribution].author else continue
    count = words.count(piece.text, credits.context_at(pieces, at))
    if count > 0 { counts.get_or_insert(name, 0) += count }
  }

  var listed = counts.map((name, count) => Author { name, words: count })
  listed.sort_by(author => (-author.words, author.name[..]))
  listed
}

const excerpt_words = 12

// What a contribution brought in.
pub data Summary { words: Int, excerpt: Text }

// `edition` is the one that contribution `id` made.
pub fn summary(edition: [Shown], id: ContributionId) -> Summary {
  // Both come from the contribution's own runs, and from nothing else.
  claim result.words == runs_from(edition, id).map(run => words.count(run.text, run.context)).sum()
  claim if result.words == 0 {
    result.excerpt == ""
  } else {
    any run in runs_from(edition, id) { result.excerpt == excerpt_of(run) }
  }

  runs = runs_from(edition, id)
  counts = runs.map(run => words.count(run.text, run.context))
  total = counts.sum()
  if total == 0 { return Summary { words: 0, excerpt: "" } }
  longest = counts.find_max_by(count => count) else panic("some run has a word")
  Summary { words: total, excerpt: excerpt_of(runs[longest]) }
}

// It has nothing of the next line, and not what divides it from the line before, such as a bullet.
fn excerpt_of(run: Stretch) -> Text {
  text = words.beginning(run.text, excerpt_words, run.context)
  start = if run.context is :line_start { openings.lead_of(text).size } else { 0 }
  (spelled, tail) = unicode.split_suffix_where(text[start..], c => not characters.is_in_word(c))
  unicode.trim("{spelled}{tail.cut('\n').0}")
}

// Returns each unbroken run of a contribution's words. As in an author list, only those that can be
// seen count.
fn runs_from(edition: [Shown], id: ContributionId) -> List<Stretch> {
  passages = edition.map(part => match part {
    :visible(passage) => passage
    :hidden(mask) => Passage { text: stand_in(mask), origin: nobody }
  })

  credits.runs_from(passages, id)
}

const nobody: ContributionId = 0

// What follows hidden words is read as it would be after any word.
fn stand_in(mask: Str) -> Str {
  if mask.ends_with("\n") { "x\n" } else { "x " }
}

pub type ChangeKind = same | removed | added
pub data Change { kind: ChangeKind, text: Text }
pub Change is Json

pub fn changes(before: [Shown], after: [Shown]) -> List<Change> {
  (old_text, new_text) = (whole_text(before), whole_text(after))
  diff.words(old_text, new_text).map(segment => Change {
    kind: match segment.kind {
      :same | :collapsed => :same
      :removed => :removed
      :added => :added
    },
    text: segment.text,
  })
}
