// The routes for readers, who needn't sign in.
import error
import json { Json }
import server/http { Anyone, Request, WithSlashes }
import server/verbs { Verbs }
import ./credits { ContributionId }
import ./paging { Wanted }
import ./redaction { Shown }
import ./state { database, State }
import ./titles
import ./views { Author, Change, PassageView }

pub fn add_routes(edit router: http.Router<Text>) {
  claim never uses State.unredacted except [State.redacted]

  router.read("GET /articles", list)
  router.read("GET /articles/:title*", show)
  router.read("GET /articles/:title*/authors", list_authors)
  router.read("GET /articles/:title*/history", list_editions)
  router.read("GET /articles/:title*/compare", compare)
}

data ArticleView { title: Text, edition: Int }
data ArticleList { articles: List<ArticleView>, next: Text? }
ArticleList is Json { writes_null = true }

fn list(_: Anyone, request: Request, wanted: Wanted) -> ArticleList {
  database.read(request, state => {
    page = state.articles.all().page(wanted.from, wanted.limit, (_, article) => {
      ArticleView { title: article.title, edition: article.latest }
    })

    ArticleList { articles: page.items, next: page.next }
  })
}

data Found { title: Text, edition: Int, passages: List<Shown> }

// With no `number`, this finds the latest edition.
fn find_edition(state: State, title: Str, number: Int?) -> Found {
  key = titles.key(title)
  article = error.found(state.articles.get(key))
  edition = number else article.latest
  if not (1 <= edition <= article.latest) { fail error.not_found() }
  Found { title: article.title, edition, passages: state.redacted(key, edition) }
}

data Which is http.Query { edition: Int? }
data EditionView is Json { title: Text, edition: Int, text: Text, passages: List<PassageView> }

fn show(_: Anyone, request: Request, title: WithSlashes, which: Which) -> EditionView {
  database.read(request, state => {
    found = find_edition(state, title.text, which.edition)
    EditionView {
      title: found.title,
      edition: found.edition,
      text: views.whole_text(found.passages),
      passages: views.of_passages(found.passages, origin => state.author_of(origin)),
    }
  })
}

data AuthorList is Json { edition: Int, authors: List<Author> }

fn list_authors(_: Anyone, request: Request, title: WithSlashes, which: Which) -> AuthorList {
  database.read(request, state => {
    found = find_edition(state, title.text, which.edition)
    authors = views.authors(found.passages, origin => state.author_of(origin))
    AuthorList { edition: found.edition, authors }
  })
}

data HistoryEntry {
  edition: Int,
  contribution: ContributionId,
  author: Text,
  published_at: Moment,
  suppressed: Bool,
}

data History { editions: List<HistoryEntry>, next: Text? }
History is Json { writes_null = true }

fn list_editions(_: Anyone, request: Request, title: WithSlashes, wanted: Wanted) -> History {
  database.read(request, state => {
    key = titles.key(title.text)
    if not state.articles.has(key) { fail error.not_found() }
    newest_first = state.contributions.all_with_key(it => it.article, key).reversed()
    page = newest_first.page(wanted.from, wanted.limit, (id, contribution) => HistoryEntry {
      edition: contribution.edition,
      contribution: id,
      author: contribution.author,
      published_at: contribution.published_at,
      suppressed: state.flags.has(id),
    })

    History { editions: page.items, next: page.next }
  })
}

data Between is http.Query { from: Int, to: Int? }
data Comparison is Json { from: Int, to: Int, changes: List<Change> }

fn compare(_: Anyone, request: Request, title: WithSlashes, between: Between) -> Comparison {
  database.read(request, state => {
    before = find_edition(state, title.text, between.from)
    after = find_edition(state, title.text, between.to)
    changes = views.changes(before.passages, after.passages)
    Comparison { from: before.edition, to: after.edition, changes }
  })
}
