// Draws pages of prose, headings, lists and tables, and suppresses some of their words. The model
// writes the page out again without those, so it never reads any punctuation.
import random { Rng }
import ./credits { Origin, Piece }
import ./redaction
import ./removal
import ./views
import ./words

// A word that's spelled with an "x" is suppressed.
data Token { spelling: Text, quotes: (Text, Text) }

fn Token.is_kept(self) -> Bool { not @spelling.starts_with("x") }

// How a line begins, what divides its cells, and how it ends.
data Form { start: Text, between: Text = "", end: Text = "" }

const forms: List<Form> = [
  Form { start: "" },
  Form { start: "- " },
  Form { start: "  * " },
  Form { start: "    " },
  Form { start: "> + " },
  Form { start: "・" },
  Form { start: "## " },
  Form { start: "# ", end: " #" },
  Form { start: "== ", end: " ==" },
  Form { start: "===", end: "===" },
  Form { start: "| ", between: " | ", end: " |" },
  Form { start: "|", between: "|", end: "|" },
]

const rules = ["---", "|---|---|", "* * *", "  ```"]
const quotes: List<(Text, Text)> = [("« ", " »"), ("“", "”"), ("「", "」"), (`"`, `"`), ("(", ")")]

// A line with no cells is punctuation alone.
data Line { form: Form, cells: List<List<Token>> }

fn Line.keeps_word(self) -> Bool { @cells.any(cell => cell.any(token => token.is_kept())) }
fn Line.is_lost(self) -> Bool { not @cells.is_empty() and not @keeps_word() }

fn draw_line(edit rng: Rng) -> Line {
  if rng.below(5) == 0 {
    return Line { form: Form { start: rules[rng.below(rules.size)] }, cells: [] }
  }

  form = forms[rng.below(forms.size)]
  cells = List.filled_by(if form.between.is_empty() { 1 } else { 1 + rng.below(3) }, _ => {
    List.filled_by(1 + rng.below(3), _ => Token {
      spelling: "{if rng.below(2) == 0 { "x" } else { "w" }}{rng.below(100)}",
      quotes: copy quotes.get(rng.below(4 * quotes.size)) else ("", ""),
    })
  })

  Line { form, cells }
}

fn Line.spelled(self, is_wanted: fn(Token) -> Bool) -> Text {
  cells = @cells.map(cell => {
    cell.filter(is_wanted).map(it => "{it.quotes.0}{it.spelling}{it.quotes.1}").join(" ")
  })

  "{@form.start}{cells.join(@form.between)}{@form.end}"
    .replace("|  |", "| |")
    .replace("|  |", "| |")
}

fn stays(page: [Line], at: Size) -> Bool {
  if not page[at].cells.is_empty() { return page[at].keeps_word() }
  above = page[..at].last_where(line => not line.cells.is_empty())
  below = page[at..].first_where(line => not line.cells.is_empty())
  not (above?.is_lost() == some(true) and below?.is_lost() == some(true))
}

// The suppressed words are from contributions 2 and 3.
fn draw_page(seed: u64) -> (List<Line>, List<Piece>) {
  var rng = random.new(seed), page = List<Line>()
  while not page.any(line => line.keeps_word()) {
    page = List.filled_by(1 + rng.below(6), _ => draw_line(edit rng))
  }

  breaks = ["\n", "\n", "\n\n", "\r\n"]
  text = page.map(line => line.spelled(_ => true) + breaks[rng.below(breaks.size)]).join("")
  pieces = words.split(if rng.below(2) == 0 { text[..] } else { text.trim_end() })
    .map(word => Piece {
      text: word.text,
      origin: Origin(if word.key.starts_with("x") { 2 + rng.below(2) } else { 1 }),
    })

  (page, pieces)
}

fn is_suppressed(origin: Origin) -> Bool { origin.contribution > 1 }

fn lines_of(text: Str) -> List<Text> {
  text.lines().filter(line => not line.is_blank()).map(line => copy line)
}

test "a removal leaves each line as it would have been written without those words" (seed: u64) {
  (page, pieces) = draw_page(seed)
  left = removal.without(pieces, is_suppressed).map(piece => piece.text).join("")
  staying = List.filled_by(page.size, at => at).filter(at => stays(page, at))
  expect lines_of(left) == staying.map(at => page[at].spelled(token => token.is_kept()))
}

test "a line that keeps a word reads the same while the others are only hidden" (seed: u64) {
  (page, pieces) = draw_page(seed)
  shown = views.whole_text(redaction.redact(redaction.parts_of(pieces, is_suppressed)))
  expect not shown.contains("x")

  (found, kept) =
    (lines_of(shown).filter(line => line.contains("w")), page.filter(line => line.keeps_word()))
  expect found.map(line => line.replace("[…]", "").replace(" ", ""))
    == kept.map(line => line.spelled(token => token.is_kept()).replace(" ", ""))
  for at, line in kept {
    expect found[at].starts_with(line.form.start)
    if line.spelled(_ => true).contains("x") { expect found[at].contains("[…]") }
  }
}

test "an excerpt ends on its last word's line, and opens no quotation" (seed: u64) {
  (_, pieces) = draw_page(seed)
  edition = redaction.redact(redaction.parts_of(pieces, _ => false))
  for id in 1..=3 {
    last_line = views.summary(edition, id).excerpt.lines().last() else continue
    expect words.count(last_line) > 0
    expect not ["«", "“", "「"].any(quote => last_line.ends_with(quote))
  }
}
