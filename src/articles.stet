// The routes for readers, who needn't sign in. Each only passes its inputs to replies.stet, which
// secrecy.stet's proofs cover, so put any new logic there.
import error
import server/http { Anyone, Request, WithSlashes }
import server/verbs { Verbs }
import ./paging { Wanted }
import ./replies { ArticleList, AuthorList, Comparison, ContributionList, EditionView, History }
import ./state { database, State }

pub fn add_routes(edit router: http.Router<Text>) {
  claim never uses State.unredacted except [State.redacted]

  router.read("GET /articles", list)
  router.read("GET /articles/:title*", show)
  router.read("GET /articles/:title*/authors", list_authors)
  router.read("GET /articles/:title*/history", list_editions)
  router.read("GET /articles/:title*/compare", compare)

  // A page reads up to 200 whole editions, which can take seconds. Its excerpts may be as long, and
  // JSON may spell one byte of text with six.
  router.with(http.Options { cpu: 10s, memory: 1 << 30 }, group => {
    group.read("GET /members/:name/contributions", list_contributions)
  })
}

fn list(_: Anyone, request: Request, wanted: Wanted) -> ArticleList {
  database.read(request, state => replies.article_list(state, wanted))
}

data Which is http.Query { edition: Int? }

fn show(_: Anyone, request: Request, title: WithSlashes, which: Which) -> EditionView {
  database.read(request, state => replies.edition(state, title.text, which.edition))
}

fn list_authors(_: Anyone, request: Request, title: WithSlashes, which: Which) -> AuthorList {
  database.read(request, state => replies.author_list(state, title.text, which.edition))
}

fn list_editions(_: Anyone, request: Request, title: WithSlashes, wanted: Wanted) -> History {
  database.read(request, state => replies.history(state, title.text, wanted))
}

data Between is http.Query { from: Int, to: Int? }

fn compare(_: Anyone, request: Request, title: WithSlashes, between: Between) -> Comparison {
  database.read(request, state => replies.comparison(state, title.text, between.from, between.to))
}

fn list_contributions(_: Anyone, request: Request, name: Str, wanted: Wanted) -> ContributionList {
  author = error.found(database.members().any_by_name(name)).name
  database.read(request, state => replies.contribution_list(state, author, wanted))
}
