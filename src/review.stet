// The routes with which reviewers decide on drafts.
import json { Json }
import server/http { Created, Reply, Request, Response }
import server/verbs { Verbs }
import ./access { Reviewer }
import ./credits { ContributionId }
import ./drafts { DraftList }
import ./paging { Wanted }
import ./publishing
import ./state { database, Note }
import ./titles
import ./views { Change, PassageView }

pub fn add_routes(edit router: http.Router<Text>) {
  router.read("GET /review-queue", list_open)
  router.read("GET /drafts/:id/preview", preview)
  router.write("POST /drafts/:id/reject", reject)

  // The heaviest edits of the longest text take about a second, which is the usual limit.
  router.with(http.Options { cpu: 5s }, group => group.write("POST /drafts/:id/publish", publish))
}

fn list_open(_: Reviewer, request: Request, wanted: Wanted) -> DraftList {
  database.read(request, state => {
    oldest_first = state.drafts.all_by(it => it.open)
    page = oldest_first.page(wanted.from, wanted.limit, (id, draft) => drafts.view(id, draft))
    DraftList { drafts: page.items, next: page.next }
  })
}

data Preview is Json { passages: List<PassageView>, changes: List<Change> }

// Any words that would stop the draft from being published show as hidden.
fn preview(_: Reviewer, request: Request, id: Str) -> Preview {
  database.read(request, state => {
    draft = publishing.open_draft(state, id)
    proposed = state.redact(publishing.proposed_text(state, draft).pieces())
    Preview {
      passages: views.of_passages(proposed, origin => {
        if origin == state.next_contribution() { draft.author } else { state.author_of(origin) }
      }),
      changes: views.changes(state.redacted(titles.key(draft.title), draft.base), proposed),
    }
  })
}

data Published is Json { contribution: ContributionId, edition: Int }

fn publish(reviewer: Reviewer, request: Request, id: Str) -> Response {
  database.write(request, reviewer.caller, (state, tx) => {
    contribution = state.next_contribution()
    edition = publishing.publish(edit state, tx, id).edition
    Created(Published { contribution, edition }).respond()
  })
}

data Rejection is Json { reason: Note }

fn reject(reviewer: Reviewer, request: Request, id: Str, rejection: Rejection) -> Response {
  database.write(request, reviewer.caller, (state, tx) => {
    publishing.reject(edit state, tx, id, rejection.reason)
    http.empty(204)
  })
}
