// Divides a text's words into sentences.
import ./spans { Span }
import ./words { Word }

// Returns the positions of each sentence's words. A line, such as a heading, ends a sentence too.
pub fn sentences_in(words: [Word]) -> List<Span> {
  var found = List<Span>(), start = 0, is_label = true, awaits_space = false
  for at, word in words {
    is_label = is_label and is_label_word(words, at)

    // Raised digits belong to the sentence whose stop they follow.
    follows_stop = awaits_space and word.role is :raised
    awaits_space = follows_stop or (not is_label and word.ending is :touching_stop | :wide_stop)
    ends = match word.ending {
      :line => true
      :spaced_stop => not is_label
      :wide_stop => not is_label and not (words.get(at + 1) is some(next) and is_spaced_note(next))
      :space => follows_stop
      :touching | :touching_stop => false
    }

    if ends or at == words.size - 1 {
      found.push(Span { start, end: at + 1 })
      (start, is_label, awaits_space) = (at + 1, true, word.ending is :wide_stop)
    }
  }

  found
}

// `text` goes on with a sentence that has begun. Returns as much of it as that sentence takes.
pub fn rest_of_sentence(text: Str) -> Text {
  // A `Context` can't say this much. The sentence needs a word of its own, so that a "Dr." in
  // `text` is no label, and a stop that `text` begins with has something to end.
  begun = "It "
  all = words.split(begun + text)
  all[..sentences_in(all)[0].end].map(word => word.text).join("")[begun.size..]
}

fn is_spaced_note(word: Word) -> Bool {
  word.role is :raised and word.ending is :space | :spaced_stop | :line
}

// A stop doesn't end a sentence that so far has only such words.
fn is_label_word(words: [Word], at: Size) -> Bool {
  words[at].role is :title
    or (words[at].role is :number and (at == 0 or words[at - 1].ending is :line))
}

// Leaves out any "3." or "Dr." that a sentence begins with.
pub fn without_label(words: [Word], sentence: Span) -> Span {
  var start = sentence.start
  for at in sentence.start..sentence.end - 1 {
    if not is_label_word(words, at) { break }
    if words[at].ending is :spaced_stop | :wide_stop { start = at + 1 }
  }

  Span { ..sentence, start }
}

pub fn sentence_at(spans: [Span], at: Size) -> Span {
  spans[spans.partition_point(span => span.end <= at)]
}

// Unrelated sentences often begin or end with as many of the same words as this.
pub const longest_graze = 3

// Returns whether a passage that runs on into `sentence` reaches too little of it to show that
// those words came with the rest.
pub fn grazes(passage: Span, sentence: Span) -> Bool {
  reached = min(passage.end, sentence.end) - max(passage.start, sentence.start)
  reached <= longest_graze and reached < sentence.size()
}
