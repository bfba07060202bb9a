// Opens data that's made to look as older formats saved it.
import random { Rng }
import ../credits { Passage, Piece }
import ../places { Layout }
import ../quotations { Quotations }
import ../state { Article, Contribution, Edition }
import ../wiki { Wiki }

pub fn finish(edit saved: State) {
  var tx = saved_state.fake_tx("", Moment.epoch())
  while not saved.is_all_remembered() { catch_up(edit saved, edit tx) }
}

// Returns what becomes of this data if it was saved as in format 3, with credits but no places.
pub fn reopened(state: State) -> State {
  var saved = State.new()
  (saved.drafts, saved.articles) = (copy state.drafts, copy state.articles)
  (saved.contributions, saved.flags) = (copy state.contributions, copy state.flags)
  for (draft, it) in state.drafts.all().to_list() {
    :published(id) = it.status else continue
    made = state.contributions.get(id) else panic("it was published")
    passages = state.unredacted(made.article, made.edition)
    saved.add_edition(made.article, made.edition, Edition { draft, contribution: id, passages })
  }

  finish(edit saved)
  saved
}

// Each edition is an article's name and its passages. Shows the places of the last one's words.
fn places_after(editions: [(Str, List<(Str, Int)>)]) -> Text {
  var saved = State.new(), latest = Map<Text, Int>(), last = ""
  for index, (article, parts) in editions {
    latest.increment(article)
    number = latest.get(article) else 0
    last = copy article
    passages = parts.map(((text, origin)) => Passage { text, origin })
    saved.add_edition(article, number, Edition { draft: "", contribution: index + 1, passages })
    saved.contributions.insert(index + 1, Contribution {
      article,
      edition: number,
      author: "ann",
      reviewer_id: "ann",
      published_at: Moment.epoch(),
    })
  }

  finish(edit saved)
  saved.pieces(last, latest.get(last) else 0)
    .map(piece => if piece.origin.place is some(at) { "{at}" } else { "?" })
    .join(" ")
}

const mill = "The wheel groaned in the flood."

test "a credit that today's rules wouldn't give has a place only if its spelling shows one" {
  expect places_after([("a", [(mill, 1)]), ("b", [("See ", 2), ("the flood.", 1)])]) == "0 ? 5"
}

test "part of a mark has no place among the words of whoever numbered it" {
  expect places_after([("a", [("Cats purr.[1]", 1)]), ("a", [("Cats purr.[", 1), ("2] Yes.", 2)])])
    == "0 1 ? 2"
}

// With no flag, the sentence would be matched with the second contribution's.
test "an edit that was made under a flag is traced from the words that could be seen" {
  expect places_after([
    ("a", [("The cat sat on the mat.", 1)]),
    ("a", [("The cat sat on the sofa. ", 2), ("The cat sat on the mat.", 1)]),
    ("a", [("The cat sat on the ", 1), ("bed.", 3)]),
  ]) == "0 1 2 3 4 5"
}

// ## Formats 4 and 5, which took signs for punctuation

const signs = ["€", "=", "&", "<"]
const spaces = [" ", " ", " ", " ", ". ", "\n- ", "\n\n## ", " | ", ". « "]

// Each token has the space before it. Some are replaced by new ones, or by a run of an earlier
// page.
fn edited(history: [List<Text>], edit rng: Rng) -> List<Text> {
  page = copy history.last() else []
  start = rng.below(page.size + 1)
  source = copy rng.choice(history) else []
  middle = if rng.below(3) == 0 {
    copy source[rng.below(source.size + 1)..].first_items(rng.below(12))
  } else {
    List.filled_by(rng.below(10), _ => {
      if rng.below(4) == 0 {
        " {signs[rng.below(signs.size)]}"
      } else {
        "{spaces[rng.below(spaces.size)]}w{rng.below(9_999)}"
      }
    })
  }

  page[..start] + middle + page[min(start + rng.below(4), page.size)..]
}

// Each word there had all that followed it, up to the next one's letters.
fn saved_without_signs(state: State) -> State {
  var saved = State.new()
  (saved.drafts, saved.contributions) = (copy state.drafts, copy state.contributions)
  for (draft, it) in state.drafts.all().to_list() {
    :published(id) = it.status else continue
    made = state.contributions.get(id) else panic("it was published")
    text = state.credited(made.article, made.edition)
    var pieces = List<Piece>()
    for at, word in text.words {
      is_sign = signs.has(word.key)
      start = if is_sign { word.text.size } else if at == 0 { 0 } else { word.spelling.start }
      if edit pieces.last() is some(last) { last.text.add(word.text[..start]) }
      if not is_sign {
        pieces.push(Piece { text: word.text[start..], origin: text.origins[at] })
      }
    }

    passages = pieces.map(piece => Passage { text: piece.text, origin: piece.origin.contribution })
    saved.add_edition(made.article, made.edition, Edition { draft, contribution: id, passages })
    saved.add_layout(made.article, made.edition, Layout {
      sizes: pieces.map(piece => piece.text.size),
      runs: places.pack(pieces.map(piece => piece.origin)),
    })

    origins = Set.of(passages.map(passage => passage.origin)).keys()
    if made.edition == state.latest(made.article) {
      saved.articles.put(made.article, Article {
        title: made.article,
        latest: made.edition,
        origins,
      })
    }
  }

  saved
}

// A sign had no place there, so it couldn't vouch for a word. Its own voucher isn't saved at all.
fn drop_sign_vouchers(edit state: State) {
  for made in state.contributions.all().values() {
    var pieces = state.pieces(made.article, made.edition)
    for edit piece in pieces {
      voucher = piece.origin.voucher else continue
      if signs.any(sign => piece.text.contains(sign)) { continue }
      source = state.contributions.get(piece.origin.contribution) else panic("it was published")
      if signs.has(state.credited(source.article, source.edition).words[voucher].key) {
        piece.origin.voucher = none
      }
    }

    state.divide_again(made.article, made.edition, pieces)
  }
}

fn compare_upgraded_with_today(seed: u64) {
  var rng = random.new(seed), wiki = Wiki(), history = List<List<Text>>()
  for _ in 0..10 {
    history.push(edited(history, edit rng))
    wiki.publish(["a", "b"][rng.below(2)], "Start{history[history.size - 1].join("")}")
  }

  drop_sign_vouchers(edit wiki.state)
  var saved = saved_without_signs(wiki.state)
  finish(edit saved)

  id = 1 + rng.below(10)
  made = wiki.state.contributions.get(id) else panic("ten were published")
  text = wiki.state.credited(made.article, made.edition)
  start = rng.below(text.words.size)
  lists = Quotations { only: [text.words[start..].first_items(5).map(word => word.text).join("")] }
  is_quotable = text.contributions()[start..].first_items(5).has(id)

  // Both are flagged by one `Wiki`, since a second would repeat the first one's draft ids.
  if is_quotable { wiki.flag(id, lists) }
  today = replace(edit wiki.state, saved)
  if is_quotable { wiki.flag(id, lists) }

  for each_made in today.contributions.all().values() {
    (article, number) = (each_made.article, each_made.edition)
    expect wiki.state.unredacted(article, number) == today.unredacted(article, number)
    expect wiki.state.redacted(article, number) == today.redacted(article, number)
    expect (wiki.state.removal_draft(article) is none) == (today.removal_draft(article) is none)
  }
}

// About one seed in 4,000, such as 6846, finds the spared sign that README.md's Limits give. A
// voucher is chosen and compared by its place, and a late place doesn't say where its sign stood.
test "editions saved without signs end up as today's would, and can be flagged in part" (
  seed: u64,
) {
  compare_upgraded_with_today(seed)
}

test "editions saved without signs end up as today's would, though today a sign would vouch" {
  compare_upgraded_with_today(13398336164783312715)
}
