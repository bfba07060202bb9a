// Splits saved texts again as one, since a word may now lie across two of them.
import ../words { Word }

// Which byte of a word decides the text that it belongs to. The two differ only if one text ends
// inside the punctuation that opens the word.
//
// An upgrade goes by the `:first_letter`, since formats 1 to 5 kept that punctuation, such as a
// bullet, in the previous word's text. Mending a mark goes by the `:first_byte`. It comes after the
// upgrade, when each word has its own opening, and it leaves a word with the text that began it.
pub type Anchor = first_byte | first_letter

// Returns each word, with the position of the text that it belongs to.
pub fn split_as_one(texts: [Str], anchor: Anchor) -> List<(Word, Size)> {
  claim result.flat_map(it => it.0.text.bytes) == texts.flat_map(text => text.bytes)

  (split, starts) = (words.split(joined(texts)), starts_of(texts))
  spec all_split = split
  var found = List<(Word, Size)>(), start = 0
  for done, word in take split {
    invariant found.flat_map(it => it.0.text.bytes) == words.bytes_of(all_split[..done])

    byte = if anchor is :first_letter { start + word.spelling.start } else { start }
    start += word.text.size
    found.push((word, starts.partition_point(it => it <= byte) - 1))
  }

  found
}

fn joined(texts: [Str]) -> Text {
  claim result == texts.flat_map(text => text.bytes)

  texts.join("")
}

// Returns where each text starts once they're joined.
pub fn starts_of(texts: [Str]) -> List<Size> {
  var starts = List<Size>(), start = 0
  for text in texts {
    starts.push(start)
    start += text.size
  }

  starts
}
