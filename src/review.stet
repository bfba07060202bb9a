// The routes with which reviewers decide on drafts.
import json { Json }
import server/http { Created, Reply, Request, Response }
import server/verbs { Verbs }
import ./access { Reviewer }
import ./credits { ContributionId }
import ./publishing
import ./state { database }

pub fn add_routes(edit router: http.Router<Text>) {
  router.write("POST /drafts/:id/publish", publish)
}

data Published is Json { contribution: ContributionId, edition: Int }

fn publish(reviewer: Reviewer, request: Request, id: Str) -> Response {
  database.write(request, reviewer.caller, (state, tx) => {
    contribution = state.next_contribution()
    edition = publishing.publish(edit state, tx, id).edition
    Created(Published { contribution, edition }).respond()
  })
}
