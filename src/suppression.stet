// Flags contributions. Editions are redacted as they're read, so one small change hides a
// contribution's words everywhere at once, and lifting its flag loses nothing.
import error
import server/saved_state { Tx }
import ./access
import ./credits { ContributionId }
import ./state { Flag, Note, State }

pub fn flag(edit state: State, edit tx: Tx, id: ContributionId, reason: Note) {
  access.check_role(tx, :administrator)
  if not state.contributions.has(id) { fail error.not_found() }
  tx.allow_when_full()
  state.flags.put(id, Flag { administrator: access.name_of(tx), reason, flagged_at: tx.now })
}

pub fn lift_flag(edit state: State, tx: Tx, id: ContributionId) {
  access.check_role(tx, :administrator)
  if not state.flags.has(id) { fail error.not_found() }
  state.flags.remove(id)
}
