// Who may do what. Anyone may read, and any member may submit drafts.
import error
import json { Json }
import server/http
import server/saved_state { Tx }
import server/verbs
import ./state { Draft, State }

// Each role includes those above it.
pub table Role  | rank: Int {
  contributor   | 0
  reviewer      | 1
  administrator | 2
}

pub Role is Json

// The administrator that the operator sets up outranks the others, and so can demote them.
pub const founder_rank = Role.administrator.rank + 1

// The callers of routes that need a role.
pub type Reviewer = verbs.HasRole<Text, 1>
pub type Administrator = http.Staff<Text>

// A route's caller type has already tested this. Testing it in the change as well covers any route
// that names the wrong caller.
pub fn check_role(tx: Tx, role: Role) {
  if tx.role < role.rank { fail error.forbidden() }
}

pub fn name_of(tx: Tx) -> Text {
  tx.members.get(tx.user_id)?.name else panic("accounts are never deleted")
}

// A draft is private to its author and the reviewers. Others get 404, as if it didn't exist.
pub fn readable_draft(state: State, caller: http.SignedIn<Text>, id: Str) -> Draft {
  claim if succeeds { result.author_id == caller.id or caller.role >= 1 }

  draft = error.found(state.drafts.get(id))
  if draft.author_id != caller.id and caller.role < Role.reviewer.rank { fail error.not_found() }
  draft
}

pub fn own_draft(state: State, tx: Tx, id: Str) -> Draft {
  draft = error.found(state.drafts.get(id))
  if draft.author_id != tx.user_id { fail error.not_found() }
  draft
}
