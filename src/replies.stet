// The reply to each of the readers' routes, as a function of the stored data.
import error
import format { Flat }
import json { Json }
import ./credits { ContributionId }
import ./paging { Wanted }
import ./redaction { Shown }
import ./state { Contribution, State }
import ./titles
import ./views { Author, Change, PassageView, Summary }

pub data ArticleView { title: Text, edition: Int }
pub data ArticleList { articles: List<ArticleView>, next: Text? }
pub ArticleList is Json { writes_null = true }

pub fn article_list(state: State, wanted: Wanted) -> ArticleList {
  page = state.articles.all().page(wanted.from, wanted.limit, (_, article) => {
    ArticleView { title: article.title, edition: article.latest }
  })

  ArticleList { articles: page.items, next: page.next }
}

data Found { title: Text, edition: Int, passages: List<Shown> }

// With no `number`, this finds the latest edition.
fn find_edition(state: State, title: Str, number: Int?) -> Found {
  // Every edition can be read, so secrecy.stet's claims aren't met by refusing readers.
  claim succeeds
    == (state.articles.row(titles.key(title)) is some(article)
      and 1 <= (number else article.latest) <= article.latest)

  key = titles.key(title)
  article = error.found(state.articles.get(key))
  wanted = number else article.latest
  if not (1 <= wanted <= article.latest) { fail error.not_found() }
  Found { title: article.title, edition: wanted, passages: state.redacted(key, wanted) }
}

pub data EditionView { title: Text, edition: Int, text: Text, passages: List<PassageView> }
pub EditionView is Json

pub fn edition(state: State, title: Str, number: Int?) -> EditionView {
  found = find_edition(state, title, number)
  EditionView {
    title: found.title,
    edition: found.edition,
    text: views.whole_text(found.passages),
    passages: views.of_passages(found.passages, origin => state.author_of(origin)),
  }
}

pub data AuthorList { edition: Int, authors: List<Author> }
pub AuthorList is Json

pub fn author_list(state: State, title: Str, number: Int?) -> AuthorList {
  found = find_edition(state, title, number)
  authors = views.authors(found.passages, origin => state.author_of(origin))
  AuthorList { edition: found.edition, authors }
}

pub data HistoryEntry {
  edition: Int,
  contribution: ContributionId,
  author: Text,
  published_at: Moment,
  suppressed: Bool,
}

fn history_entry(state: State, id: ContributionId, contribution: Contribution) -> HistoryEntry {
  HistoryEntry {
    edition: contribution.edition,
    contribution: id,
    author: contribution.author,
    published_at: contribution.published_at,
    suppressed: state.flags.has(id),
  }
}

pub data History { editions: List<HistoryEntry>, next: Text? }
pub History is Json { writes_null = true }

pub fn history(state: State, title: Str, wanted: Wanted) -> History {
  key = titles.key(title)
  if not state.articles.has(key) { fail error.not_found() }
  newest_first = state.contributions.all_with_key(it => it.article, key).reversed()
  page = newest_first.page(wanted.from, wanted.limit, (id, made) => history_entry(state, id, made))
  History { editions: page.items, next: page.next }
}

pub data ContributionEntry { title: Text, history: Flat<HistoryEntry>, summary: Flat<Summary> }
pub data ContributionList { contributions: List<ContributionEntry>, next: Text? }
pub ContributionList is Json { writes_null = true }

// `author` is a member's name, spelled as it is in their account.
pub fn contribution_list(state: State, author: Str, wanted: Wanted) -> ContributionList {
  // Each entry is the member's own, and sums up the edition that it made, as readers see that.
  claim every entry in result.contributions {
    id = entry.history.value.contribution
    state.contributions.row(id) is some(made)
      and made.author == author
      and entry.summary.value == views.summary(state.redacted(made.article, made.edition), id)
  }

  newest_first = state.contributions.all_with_key(it => it.author, author).reversed()

  // The excerpts are added afterwards, since `page` would stop early if they were long.
  page = newest_first.page(wanted.from, wanted.limit, (id, made) => (id, made))
  contributions = page.items.map(((id, made)) => ContributionEntry {
    title: state.articles.get(made.article)?.title else panic("articles are never removed"),
    history: Flat(history_entry(state, id, made)),
    summary: Flat(views.summary(state.redacted(made.article, made.edition), id)),
  })

  ContributionList { contributions, next: page.next }
}

pub data Comparison { from: Int, to: Int, changes: List<Change> }
pub Comparison is Json

pub fn comparison(state: State, title: Str, from: Int, to: Int?) -> Comparison {
  before = find_edition(state, title, from)
  after = find_edition(state, title, to)
  changes = views.changes(before.passages, after.passages)
  Comparison { from: before.edition, to: after.edition, changes }
}
