// Proves that a flag misses no article. `State.rules` requires every change to keep `is_valid`
// true.
part of state

pub spec fn State.is_valid(self) -> Bool {
  @is_consistent() and every key: Text { @is_covered(key) }
}

// Each article lists the origins of its latest edition. Any removal draft that it names is open,
// and is its own.
pub spec fn State.is_consistent(self) -> Bool {
  every key: Text {
    if @articles.row(key) is some(article) {
      @editions.row((key, article.latest)) is some(edition)
        and (every passage in edition.passages { article.origins.has(passage.origin) })
        and if article.removal_draft is some(id) {
          @drafts.row(id) is some(draft)
            and draft.is_open_removal_of(article)
            and every other: Text {
              if @articles.row(other) is some(rival) and rival.removal_draft == some(id) {
                other == key
              }
            }
        }
    }
  }
}

// The article names a removal draft, or none of its words is suppressed.
pub spec fn State.is_covered(self, key: Text) -> Bool {
  if @articles.row(key) is some(article) and article.removal_draft is none {
    every id in article.origins { @spares_all(id, (key, article.latest)) }
  }
}

// The contribution has no flag, or has one that spares each of its words in this edition.
pub spec fn State.spares_all(self, id: ContributionId, edition: (Text, Int)) -> Bool {
  @flags.row(id) is none
    or (@scopes.has(id) and @layouts.row(edition) is some(layout) and every origin: Origin {
      if origin.contribution == id and places.any_has(layout.runs, origin) {
        not @scopes.covers(origin)
      }
    })
}

pub proof fn new_state_is_valid() { claim State {}.is_valid() and State {}.is_all_remembered() }

// No suppressed word stays in an article's latest edition without an open draft to remove it.
pub proof fn flags_miss_no_article(state: State, key: Text) {
  require state.is_valid()

  claim if state.articles.row(key) is some(article)
      and (state.pieces(key, article.latest).any(piece => state.is_suppressed(piece.origin))
        or state.parts(key, article.latest).any(part => part.is_suppressed)) {
    article.removal_draft is some(id)
      and state.drafts.row(id) is some(draft)
      and draft.kind is :removal
      and draft.status is :open
      and draft.base == article.latest
      and draft.title == article.title
  }
}
