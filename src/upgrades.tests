// Opens data as an earlier release saved it, with credits but no places.
import ./credits { Passage }
import ./publishing
import ./state { Contribution, Edition, State }

// Returns what becomes of this data if an earlier release saved it.
pub fn reopened(state: State) -> State {
  var saved = State.new()
  (saved.drafts, saved.articles) = (copy state.drafts, copy state.articles)
  (saved.contributions, saved.flags) = (copy state.contributions, copy state.flags)
  for (draft, it) in state.drafts.all().to_list() {
    :published(id) = it.status else continue
    made = state.contributions.get(id) else panic("it was published")
    passages = state.unredacted(made.article, made.edition)
    saved.add_edition(made.article, made.edition, Edition { draft, contribution: id, passages })
  }

  while not saved.is_all_remembered() { publishing.catch_up(edit saved) }
  saved
}

// Each edition is an article's name and its passages. Shows the places of the last one's words.
fn places_after(editions: [(Str, List<(Str, Int)>)]) -> Text {
  var saved = State.new(), latest = Map<Text, Int>(), last = ""
  for index, (article, parts) in editions {
    latest.increment(article)
    number = latest.get(article) else 0
    last = copy article
    passages = parts.map(((text, origin)) => Passage { text, origin })
    saved.add_edition(article, number, Edition { draft: "", contribution: index + 1, passages })
    saved.contributions.insert(index + 1, Contribution {
      article,
      edition: number,
      author: "ann",
      reviewer_id: "ann",
      published_at: Moment.epoch(),
    })
  }

  while not saved.is_all_remembered() { publishing.catch_up(edit saved) }
  saved.pieces(last, latest.get(last) else 0)
    .map(piece => if piece.origin.place is some(at) { "{at}" } else { "?" })
    .join(" ")
}

const mill = "The wheel groaned in the flood."

test "a credit that today's rules wouldn't give has a place only if its spelling shows one" {
  expect places_after([("a", [(mill, 1)]), ("b", [("See ", 2), ("the flood.", 1)])]) == "0 ? 5"
}

test "part of a mark has no place among the words of whoever numbered it" {
  expect places_after([("a", [("Cats purr.[1]", 1)]), ("a", [("Cats purr.[", 1), ("2] Yes.", 2)])])
    == "0 1 ? 2"
}

// With no flag, the sentence would be matched with the second contribution's.
test "an edit that was made under a flag is traced from the words that could be seen" {
  expect places_after([
    ("a", [("The cat sat on the mat.", 1)]),
    ("a", [("The cat sat on the sofa. ", 2), ("The cat sat on the mat.", 1)]),
    ("a", [("The cat sat on the ", 1), ("bed.", 3)]),
  ]) == "0 1 2 3 4 5"
}
