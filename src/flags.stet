// The routes with which administrators suppress contributions.
import json { Json }
import server/http { Request, Response }
import server/verbs { Verbs }
import ./access { Administrator }
import ./credits { ContributionId }
import ./state { database, Note }
import ./suppression

pub fn add_routes(edit router: http.Router<Text>) {
  router.write("PUT /contributions/:id/flag", flag)
  router.write("DELETE /contributions/:id/flag", lift_flag)
}

data NewFlag is Json { reason: Note }

fn flag(caller: Administrator, request: Request, id: ContributionId, new: NewFlag) -> Response {
  database.write(request, caller, (state, tx) => {
    suppression.flag(edit state, edit tx, id, new.reason)
    http.empty(204)
  })
}

fn lift_flag(caller: Administrator, request: Request, id: ContributionId) -> Response {
  database.write(request, caller, (state, tx) => {
    suppression.lift_flag(edit state, tx, id)
    http.empty(204)
  })
}
