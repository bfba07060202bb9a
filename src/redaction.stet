// Keeps the words of suppressed contributions from readers.
import ./credits { ContributionId, Passage }

pub type Blank = Text where it.is_blank()

// All that's left of a hidden passage is the space after it, so that paragraphs stay apart.
pub type Shown = visible(Passage) | hidden(Blank)

pub fn redact(passages: [Passage], is_suppressed: fn(ContributionId) -> Bool) -> List<Shown> {
  passages.map(passage => {
    if is_suppressed(passage.origin) {
      :hidden(space_after(passage.text))
    } else {
      :visible(passage)
    }
  })
}

pub fn space_after(text: Str) -> Str { text[text.trim_end().size..] }
