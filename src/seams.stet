// Works out the punctuation and space that stand where words have been removed. In order:
// 1. A sentence that loses its last words gets their stop.
// 2. `spacing` chooses the space that takes the place of each cut.
// 3. Whatever gaps.stet keeps of the lines stays.
// 4. A space is added if the words on either side would otherwise run together.
import unicode
import ./characters { is_raised_digit, is_separator, is_stop }
import ./context { Context }
import ./gaps { Cut, Gap }
import ./marks { without_marks }
import ./sentences { rest_of_sentence }
import ./spaces { space_after, without_space }
import ./words

// Returns what takes the place of `gap`, and of the space before it. `texts` are the whole
// edition's. Footnote marks make no difference.
pub fn close_gap(texts: [Str], gap: Gap) -> Text {
  (before, next) = (Neighbor.before(texts, gap), texts.get(gap.span.end))
  var seam = Seam { space: before?.space else "" }
  seam.keep(gap.lead)
  for at, cut in gap.cuts {
    removed = without_marks(cut.text, :after_space)
    left = left_of_cut(before, seam)
    right = right_of_cut(cut, next, is_last: at == gap.cuts.size - 1)
    if left is :word and before is some(word) and word.can_take_stop() {
      seam.punctuation = stop_at_end(rest_of_sentence(removed))
    }

    seam.set_space(spacing(left, right, spans_lines: removed.contains("\n")), removed)
    seam.keep(cut.rest)
  }

  closed = seam.punctuation + seam.space
  if before is some(word) and would_run_together(word.text, closed, next else "") {
    closed + " "
  } else {
    closed
  }
}

// ## The seam so far

// The space at its end is apart, since the next cut may replace that.
type Seam { punctuation: Text = "", space: Text }

fn Seam.keep(edit self, text: Str) {
  if text.is_empty() { return }
  added = @space + text
  @punctuation.add(without_space(added))
  @space = space_after(added)
}

// ## Space

// What stays just before a cut. A `:bar` is a word that ends its table's cell, and a `:layout` is a
// line's end or punctuation that the seam has kept.
type Left = text_start | word | bar | layout

fn left_of_cut(before: Neighbor?, seam: Seam) -> Left {
  if not seam.punctuation.is_empty() { return :layout }
  word = before else return :text_start
  if seam.space.contains("\n") { :layout } else if word.text.ends_with("|") { :bar } else { :word }
}

// What stays just after a cut. A `:closer` is a table's bar, a heading's closing marks or raised
// digits.
type Right = text_end | closer | word

fn right_of_cut(cut: Cut, next: Str?, is_last: Bool) -> Right {
  if not cut.rest.is_empty() { return :closer }
  if next?.chars.first() is some(c) and is_raised_digit(c) { return :closer }
  if is_last and next is none { :text_end } else { :word }
}

type Spacing =
  | as_before    // the space before the cut
  | as_after     // the space that the cut ends in
  | most_breaks  // the space before it, unless a line or a paragraph ended inside it
  | never_none   // the same, but any space inside it is better than none

// The first row that matches wins.
table spacing(left: Left, right: Right, spans_lines: Bool) -> Spacing {
  _               | :text_end | _     => :as_after
  :word or :bar   | :closer   | false => :as_after
  :text_start     | _         | _     => :as_before
  :word           | _         | _     => :never_none
  :bar or :layout | _         | _     => :most_breaks
}

fn Seam.set_space(edit self, rule: Spacing, removed: Str) {
  match rule {
    :as_before => {}
    :as_after => @space = space_after(removed)
    :most_breaks | :never_none => for word in words.split(removed, :after_space) {
      found = space_after(word.text)
      if (rule is :never_none and @space.is_empty()) or found.count("\n") > @space.count("\n") {
        @space = found
      }
    }
  }
}

fn would_run_together(before: Str, seam: Str, next: Str) -> Bool {
  if seam.chars.any(c => c.is_space()) { return false }
  apart = words.count("{before}{seam}", :after_space) + words.count(next, :after_space)
  words.count("{before}{seam}{next}", :after_space) != apart
}

// ## Stops

// The word before a gap. `text` leaves out its marks and its `space`, and `previous` is the word
// before that, or "".
type Neighbor { previous: Str, text: Text, space: Text }

fn Neighbor.before(texts: [Str], gap: Gap) -> Neighbor? {
  (previous, word) = (texts.get(gap.span.start - 2) else "", try texts.get(gap.span.start - 1))
  text = without_marks(without_space(word), Context.after(previous))
  Neighbor { previous, text, space: space_after(word) }
}

// It can if it ends in a word, or in a quote, a bracket or a sign that closes one. But raised
// digits may have a stop before them.
fn Neighbor.can_take_stop(self) -> Bool {
  last = words.split(@text, Context.after(@previous)).last() else return false
  last.text[last.spelling.end..].chars.all(c => is_closing(c))
    and not (last.role is :raised and stop_at_end(without_marks(@previous + @text)) != "")
}

fn is_closing(c: Char) -> Bool {
  c is '"' | '\'' | '’' | '”' | '»' | ')' | ']' | '）' | '」' | '%'
}

// Quotes, brackets, raised digits and space may follow it.
fn stop_at_end(text: Str) -> Text {
  (closed, _) = unicode.split_suffix_where(text, c => {
    (is_separator(c) and not is_stop(c)) or is_raised_digit(c)
  })

  unicode.split_suffix_where(closed, is_stop).1
}
