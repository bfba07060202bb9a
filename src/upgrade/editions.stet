// The one way in which a stored edition may change, and the rule on it. They need `State`'s private
// tables.
part of state

pub fn State.has_layout(self, article: Str, number: Int) -> Bool { @layouts.has((article, number)) }

// Gives an edition today's words. Only an upgrade may, and its text stays the same.
pub fn State.divide_again(edit self, article: Str, number: Int, pieces: [Piece]) {
  (layout, passages) = (Layout.of_pieces(pieces), credits.passages_of(pieces))
  if @layouts.get((article, number)) != some(layout) { @layouts.put((article, number), layout) }
  if @unredacted(article, number) == passages { return }

  _ = @editions.update((article, number), edition => { edition.passages = passages })
  if @latest(article) == number {
    origins = Set.of(passages.map(passage => passage.origin)).keys()
    _ = @articles.update(article, row => { row.origins = origins })
  }
}

// An upgrade publishes and flags nothing. It may divide an edition that it hasn't reached before,
// and the article then lists its new origins.
fn State.is_upgrade_of(self, before: State) -> Bool {
  keeps_texts = @editions.all_changes(before.editions, ((key, number), old_row, new_row) => {
    old_row is some(was)
      and new_row is some(edition)
      and was.contribution > before.memory.latest
      and (edition.draft, edition.contribution) == (was.draft, was.contribution)
      and credits.text_of(edition.passages) == credits.text_of(was.passages)
      and (@articles.get(key)?.latest != some(number) or @lists_its_origins(key))
  })

  keeps_articles = @articles.all_changes(before.articles, (key, old_row, new_row) => {
    old_row is some(was)
      and new_row is some(article)
      and (article.title, article.latest) == (was.title, was.latest)
      and @lists_its_origins(key)
  })

  keeps_texts
    and keeps_articles
    and @contributions.all_changes(before.contributions, (_, _, _) => false)
    and @flags.all_changes(before.flags, (_, _, _) => false)
}

fn State.lists_its_origins(self, key: Str) -> Bool {
  @articles.get(key) is some(article)
    and are_origins_of(article.origins, @unredacted(key, article.latest))
}
