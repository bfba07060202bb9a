// How texts, their authors and their differences are shown. All of it works from redacted texts,
// so not even the shape of a comparison depends on a hidden word.
import diff
import json { Json }
import unicode
import ./characters
import ./credits { ContributionId }
import ./openings
import ./redaction { Shown }
import ./visible { Stretch, stretches_in }
import ./words

// Hidden words have no contribution and no author.
pub data PassageView { text: Text, contribution: ContributionId?, author: Text?, hidden: Bool }
pub PassageView is Json

pub fn of_passages(shown: [Shown], author_of: fn(ContributionId) -> Text) -> List<PassageView> {
  with_one_mark_per_gap(shown).map(part => match part {
    :visible(passage) => PassageView {
      text: passage.text,
      contribution: passage.origin,
      author: author_of(passage.origin),
      hidden: false,
    }
    :hidden(_) => PassageView {
      text: text_of(part),
      contribution: none,
      author: none,
      hidden: true,
    }
  })
}

pub fn whole_text(shown: [Shown]) -> Text {
  with_one_mark_per_gap(shown).map(part => text_of(part)).join("")
}

fn text_of(part: Shown) -> Text {
  match part {
    :visible(passage) => passage.text
    :hidden(mask) => mask
  }
}

fn with_one_mark_per_gap(shown: [Shown]) -> List<Shown> {
  var parts = List<Shown>()
  for part in shown {
    if part is :hidden(_) and parts.last() is some(:hidden(_)) { _ = parts.pop() }
    parts.push(part)
  }

  parts
}

pub data Author { name: Text, words: Int }
pub Author is Json

pub fn authors(edition: [Shown], author_of: fn(ContributionId) -> Text) -> List<Author> {
  stretches = stretches_in(edition)
  ranked(stretches.map(it => Author { name: author_of(it.credit), words: it.word_count() }))
}

// Adds up each name's words. Those with the most come first, and ties go by name.
fn ranked(shares: [Author]) -> List<Author> {
  var counts = Map<Text, Int>()
  for share in shares {
    if share.words > 0 { counts.get_or_insert(share.name, 0) += share.words }
  }

  var listed = counts.map((name, count) => Author { name, words: count })
  listed.sort_by(author => (-author.words, author.name[..]))
  listed
}

const excerpt_words = 12

// What a contribution brought in.
pub data Summary { words: Int, excerpt: Text }

// `edition` is the one that contribution `id` made.
pub fn summary(edition: [Shown], id: ContributionId) -> Summary {
  // Both come from the contribution's own runs, and from nothing else.
  claim result.words
    == stretches_in(edition).filter(it => it.credit == id).map(run => run.word_count()).sum()
  claim if result.words == 0 {
    result.excerpt == ""
  } else {
    any run in stretches_in(edition).filter(it => it.credit == id) {
      result.excerpt == excerpt_of(run)
    }
  }

  var runs = stretches_in(edition)
  runs.retain(it => it.credit == id)
  counts = runs.map(run => run.word_count())
  total = counts.sum()
  if total == 0 { return Summary { words: 0, excerpt: "" } }
  longest = counts.find_max_by(count => count) else panic("some run has a word")
  Summary { words: total, excerpt: excerpt_of(runs[longest]) }
}

// It has nothing of the next line, and not what divides it from the line before, such as a bullet.
fn excerpt_of(run: Stretch) -> Text {
  text = words.beginning(run.text, excerpt_words, run.context)
  start = if run.context is :line_start { openings.lead_of(text).size } else { 0 }
  (spelled, tail) = unicode.split_suffix_where(text[start..], c => not characters.is_in_word(c))
  unicode.trim("{spelled}{tail.cut('\n').0}")
}

pub type ChangeKind = same | removed | added
pub data Change { kind: ChangeKind, text: Text }
pub Change is Json

pub fn changes(before: [Shown], after: [Shown]) -> List<Change> {
  (old_text, new_text) = (whole_text(before), whole_text(after))
  diff.words(old_text, new_text).map(segment => Change {
    kind: match segment.kind {
      :same | :collapsed => :same
      :removed => :removed
      :added => :added
    },
    text: segment.text,
  })
}
