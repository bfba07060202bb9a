// Draws lines of words and signs, of which the model knows each one's writer and whether it's a
// word.
import random { Rng }
import ./credits { Credited, Origin, Piece }
import ./redaction
import ./removal
import ./views
import ./words

const signs = ["€", "$", "<", "=", "×", "+", "&", "−", "≠", "→", "€[1]", "€,", "\u{200b}±\u{200b}"]

// None of these is a word by itself. "_" stands for one that they're written with.
const others = [
  "_",
  "_",
  "£_",
  "−_",
  "_++",
  "_ %",
  "_ ==",
  "_ <=",
  "_ ^",
  "_ -",
  "_€",
  "&\u{200b}_",
]

const leads = ["", "", "+ ", "> ", "$ ", "× + "]

data Token { text: Text, writer: Int }

// Writer 3 is suppressed. Each line begins with a word that isn't.
fn draw_lines(seed: u64) -> List<List<Token>> {
  var rng = random.new(seed)
  List.filled_by(1 + rng.below(3), _ => {
    first = Token { text: "{leads[rng.below(leads.size)]}w", writer: 1 + rng.below(2) }
    [first] + List.filled_by(rng.below(10), _ => draw_token(edit rng))
  })
}

fn draw_token(edit rng: Rng) -> Token {
  text = if rng.below(2) == 0 {
    copy signs[rng.below(signs.size)]
  } else {
    others[rng.below(others.size)].replace("_", "{rng.below(100)}")
  }

  Token { text, writer: 1 + rng.below(3) }
}

fn spelled(lines: [List<Token>]) -> Text {
  lines.map(line => line.map(token => token.text).join(" ")).join("\n")
}

fn visible(text: Str) -> Text { text.replace("\u{200b}", "").trim_end() }

fn counts(pieces: [Piece]) -> List<Int> {
  edition = redaction.redact(redaction.parts_of(pieces, origin => origin.contribution == 3))
  listed = views.authors(edition, origin => "{origin}")
  [1, 2].map(id => {
    count = listed.first_where(author => author.name == "{id}")?.words else 0
    expect views.summary(edition, id).words == count
    count
  })
}

test "a sign that stands alone is counted, hidden and removed as its own writer's" (seed: u64) {
  lines = draw_lines(seed)
  (tokens, split) = (lines.flat_map(line => line), words.split(spelled(lines)))
  expect split.map(word => visible(word.text)) == tokens.map(token => visible(token.text))

  text = Credited { words: split, origins: tokens.map(token => Origin(token.writer)) }
  expect Credited.of(text.pieces()) == text

  expected = [1, 2].map(id => tokens.count(token => token.writer == id))
  expect counts(text.pieces()) == expected

  left = removal.without(text.pieces(), origin => origin.contribution == 3)
  expect counts(left) == expected
  expect visible(left.map(piece => piece.text).join(""))
    == visible(spelled(lines.map(line => line.filter(token => token.writer != 3))))
}
