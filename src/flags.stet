// The routes with which administrators examine and suppress contributions.
import error
import json { Json }
import server/http { Request, Response }
import server/verbs { Verbs }
import ./access { Administrator }
import ./credits { ContributionId }
import ./paging { Wanted }
import ./state { database, Flag, Note, State }
import ./suppression

pub fn add_routes(edit router: http.Router<Text>) {
  router.read("GET /contributions/:id", report)
  router.write("PUT /contributions/:id/flag", flag)
  router.write("DELETE /contributions/:id/flag", lift_flag)
}

data FlagView { administrator: Text, reason: Text, flagged_at: Moment }
data Survival { title: Text, edition: Int, removal_draft: Text?, passages: List<Text> }

// `passages` are the words that the contribution brought in, and `articles` is where they are now.
data Report {
  author: Text,
  title: Text,
  edition: Int,
  flag: FlagView?,
  passages: List<Text>,
  articles: List<Survival>,
  next: Text?,
}

Report is Json { writes_null = true }

// This is the one route that shows suppressed words, since a flag can't be judged without them.
fn report(_: Administrator, request: Request, id: ContributionId, wanted: Wanted) -> Report {
  database.read(request, state => {
    contribution = error.found(state.contributions.get(id))
    source = state.articles.get(contribution.article) else panic("articles are never removed")
    affected = state.articles.all_with_key(it => it.origin, id)
    page = affected.page(wanted.from, wanted.limit, (key, article) => Survival {
      title: article.title,
      edition: article.latest,
      removal_draft: article.removal_draft,
      passages: passages_from(state, id, key, article.latest),
    })

    Report {
      author: contribution.author,
      title: source.title,
      edition: contribution.edition,
      flag: state.flags.get(id).map(it => {
        FlagView { administrator: it.administrator, reason: it.reason, flagged_at: it.flagged_at }
      }),
      passages: passages_from(state, id, contribution.article, contribution.edition),
      articles: page.items,
      next: page.next,
    }
  })
}

fn passages_from(state: State, origin: ContributionId, article: Str, edition: Int) -> List<Text> {
  state.unredacted(article, edition)
    .filter(passage => passage.origin == origin)
    .map(passage => passage.text)
}

data NewFlag is Json { reason: Note }
data Removal { title: Text, draft: Text }
data Flagged is Json { removals: List<Removal> }

fn flag(caller: Administrator, request: Request, id: ContributionId, new: NewFlag) -> Response {
  database.write(request, caller, (state, tx) => {
    raised = Flag { administrator: access.name_of(tx), reason: new.reason, flagged_at: tx.now }
    suppression.flag(edit state, edit tx, id, raised)
    removals = state.articles.all_with_key(it => it.origin, id).values().map(article => Removal {
      title: article.title,
      draft: article.removal_draft else panic("flagging prepares a draft for each article"),
    })

    http.json_of(200, Flagged { removals })
  })
}

fn lift_flag(caller: Administrator, request: Request, id: ContributionId) -> Response {
  database.write(request, caller, (state, tx) => {
    suppression.lift_flag(edit state, tx, id)
    http.empty(204)
  })
}
