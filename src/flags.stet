// The routes with which administrators examine and suppress contributions.
import error
import json { Json }
import server/http { Request, Response }
import server/verbs { Verbs }
import ./access { Administrator }
import ./credits { ContributionId }
import ./paging { Wanted }
import ./quotations { BadQuotation, Quotations }
import ./scopes { Scope }
import ./state { database, Flag, Note, State }
import ./suppression

const max_quotations = 100
const max_quoted_bytes = 200_000

pub fn add_routes(edit router: http.Router<Text>) {
  router.read("GET /contributions/:id", report)
  router.write("DELETE /contributions/:id/flag", lift_flag)

  // JSON may spell one byte of text with six.
  router.with(http.Options { max_body: 7 * max_quoted_bytes }, group => {
    group.write("PUT /contributions/:id/flag", flag)
  })
}

data FlagView {
  administrator: Text,
  reason: Text,
  flagged_at: Moment,
  only: List<Text>?,
  except: List<Text>?,
  covered: List<Text>,
}

FlagView is Json { writes_null = true }

data Survival {
  title: Text,
  edition: Int,
  removal_draft: Text?,
  passages: List<Text>,
  covered: List<Text>,
}

// `passages` are the words that the contribution brought in, and `articles` is where they are now.
// Each `covered` has the runs of them that its flag covers.
data Report {
  author: Text,
  title: Text,
  edition: Int,
  flag: FlagView?,
  passages: List<Text>,
  articles: List<Survival>,
  next: Text?,
}

Report is Json { writes_null = true }

// This is the one route that shows suppressed words or a flag's quotations, since a flag can't be
// judged without them.
fn report(_: Administrator, request: Request, id: ContributionId, wanted: Wanted) -> Report {
  database.read(request, state => {
    contribution = error.found(state.contributions.get(id))
    source = state.articles.get(contribution.article) else panic("articles are never removed")
    affected = state.articles.all_with_key(it => it.origin, id)
    page = affected.page(wanted.from, wanted.limit, (key, article) => Survival {
      title: article.title,
      edition: article.latest,
      removal_draft: article.removal_draft,
      passages: passages_from(state, id, key, article.latest),
      covered: covered_from(state, id, key, article.latest),
    })

    lists = state.scopes.quotations_of(id)

    Report {
      author: contribution.author,
      title: source.title,
      edition: contribution.edition,
      flag: state.flags.get(id).map(it => FlagView {
        administrator: it.administrator,
        reason: it.reason,
        flagged_at: it.flagged_at,
        only: lists.only,
        except: lists.except,
        covered: covered_from(state, id, contribution.article, contribution.edition),
      }),
      passages: passages_from(state, id, contribution.article, contribution.edition),
      articles: page.items,
      next: page.next,
    }
  })
}

fn passages_from(state: State, origin: ContributionId, article: Str, edition: Int) -> List<Text> {
  state.unredacted(article, edition)
    .filter(passage => passage.origin == origin)
    .map(passage => passage.text)
}

fn covered_from(state: State, origin: ContributionId, article: Str, edition: Int) -> List<Text> {
  if not state.covers_any(origin, article, edition) { return [] }
  state.parts(article, edition)
    .filter(part => part.is_suppressed and part.passage.origin == origin)
    .map(part => part.passage.text)
}

data NewFlag is Json { reason: Note, only: List<Text>? = none, except: List<Text>? = none }
data Removal { title: Text, draft: Text }
data Flagged is Json { removals: List<Removal> }

fn flag(caller: Administrator, request: Request, id: ContributionId, new: NewFlag) -> Response {
  quoted = (new.only else []) + (new.except else [])
  error.check(
    quoted.size <= max_quotations and quoted.sum(it => it.size) <= max_quoted_bytes,
    "A flag may have {max_quotations} quotations, with {max_quoted_bytes} bytes between them.",
  )

  lists = Quotations { only: new.only, except: new.except }
  database.write(request, caller, (state, tx) => {
    scope = scope_of(state, id, lists) catch BadQuotation(bad) { return refusal(bad) }
    raised = Flag { administrator: access.name_of(tx), reason: new.reason, flagged_at: tx.now }
    suppression.flag(edit state, edit tx, id, raised, scope)
    removals = state.articles
      .all_with_key(it => it.origin, id)
      .to_list()
      .filter(((key, article)) => state.covers_any(id, key, article.latest))
      .map(((_, article)) => Removal {
        title: article.title,
        draft: article.removal_draft else panic("flagging prepares a draft for each article"),
      })

    http.json_of(200, Flagged { removals })
  })
}

fn scope_of(state: State, id: ContributionId, lists: Quotations) -> Scope? {
  if lists == Quotations {} { return none }
  made = error.found(state.contributions.get(id))
  Scope.of(state.credited(made.article, made.edition), id, lists)
}

data Refusal is Json { error: Text, message: Text }

// It's a reply and not a failure, since a failure's message is logged.
fn refusal(bad: BadQuotation) -> Response {
  message = match bad {
    :names_no_word(it) =>
      "Quotation {it.number} in `{it.list}` names none of the contribution's words: {it.quotation}"
    :leaves_nothing_covered => "The lists leave none of the contribution's words covered."
  }

  http.json(400, json.encode(Refusal { error: "bad_quotation", message }))
}

fn lift_flag(caller: Administrator, request: Request, id: ContributionId) -> Response {
  database.write(request, caller, (state, tx) => {
    suppression.lift_flag(edit state, tx, id)
    http.empty(204)
  })
}
