// The words that a reader sees, with their credits. Author lists and members' lists both count
// these, so they agree.
import ./context { Context }
import ./credits { ContributionId, Passage }
import ./redaction { Shown }
import ./upgrade/cut_marks
import ./words

// An unbroken run of one contribution's visible words, with their whole marks.
pub data Stretch { credit: ContributionId, context: Context, text: Text }

pub fn Stretch.word_count(self) -> Int { words.count(@text, @context) }

pub fn stretches_in(edition: [Shown]) -> List<Stretch> {
  // Each contribution's have all of its visible text, and nobody else's.
  claim every id: ContributionId {
    if cut_marks.are_shown_whole(edition) { stretched_text(result, id) == shown_text(edition, id) }
  }

  parts = parts_seen(edition)
  var stretches = List<Stretch>(), context = Context.text_start, is_open = false
  for done, part in parts {
    invariant every id: ContributionId {
      stretched_text(stretches, id) == seen_text(parts[..done], id)
    }

    if part.passage is some(passage) {
      if is_open and stretches.last()?.credit == some(passage.origin) {
        stretches[stretches.size - 1].text.add(passage.text)
      } else {
        stretches.push(Stretch { credit: passage.origin, context, text: passage.text })
      }
    }

    (context, is_open) = (part.next_context, part.passage is not none)
  }

  stretches
}

// A visible passage, or none for hidden words, and the context that it gives what follows.
pub data Seen { passage: Passage?, next_context: Context }

fn parts_seen(edition: [Shown]) -> List<Seen> {
  claim every id: ContributionId {
    if cut_marks.are_shown_whole(edition) { seen_text(result, id) == shown_text(edition, id) }
  }

  if not cut_marks.are_shown_whole(edition) { return cut_marks.seen_with_whole_marks(edition) }
  edition.map(part => match part {
    :visible(passage) => Seen { passage, next_context: Context.after(passage.text) }

    // What follows hidden words is read as it would be after any word and its space.
    :hidden(mask) => Seen {
      passage: none,
      next_context: if mask.ends_with("\n") { :line_start } else { :after_space },
    }
  })
}

spec fn stretched_text(stretches: [Stretch], id: ContributionId) -> [u8] {
  stretches.flat_map(it => if it.credit == id { it.text.bytes } else { [] })
}

spec fn seen_text(parts: [Seen], id: ContributionId) -> [u8] {
  parts.flat_map(part => {
    if part.passage is some(it) and it.origin == id { it.text.bytes } else { [] }
  })
}

spec fn shown_text(parts: [Shown], id: ContributionId) -> [u8] {
  parts.flat_map(part => if part is :visible(it) and it.origin == id { it.text.bytes } else { [] })
}
