// Flags contributions. Editions are redacted as they're read, so one small change hides a
// contribution's words everywhere at once, and lifting its flag loses nothing.
import error
import server/saved_state { Tx }
import ./access
import ./credits { ContributionId }
import ./state { Article, Draft, Flag, State }

pub fn flag(edit state: State, edit tx: Tx, id: ContributionId, raised: Flag) {
  access.check_role(tx, :administrator)
  if not state.contributions.has(id) { fail error.not_found() }
  tx.allow_when_full()
  state.flags.put(id, raised)
  for (key, article) in state.articles.all_with_key(it => it.origin, id).to_list() {
    if article.removal_draft is none {
      prepare_removal_draft(edit state, edit tx, raised, key, article)
    }
  }
}

pub fn lift_flag(edit state: State, tx: Tx, id: ContributionId) {
  access.check_role(tx, :administrator)
  if not state.flags.has(id) { fail error.not_found() }
  state.flags.remove(id)
  for (key, article) in state.articles.all_with_key(it => it.origin, id).to_list() {
    if not article.origins.any(origin => state.flags.has(origin)) {
      drop_removal_draft(edit state, key)
    }
  }
}

fn prepare_removal_draft(edit state: State, edit tx: Tx, raised: Flag, key: Str, article: Article) {
  id = tx.new_id()
  state.drafts.insert(id, Draft {
    author_id: tx.user_id,
    author: raised.administrator,
    title: article.title,
    base: article.latest,
    text: "",
    note: "Removes the words of suppressed contributions.",
    submitted_at: tx.now,
    kind: :removal,
  })

  state.articles.put(key, Article { ..article, removal_draft: id })
}

pub fn drop_removal_draft(edit state: State, key: Str) {
  id = state.removal_draft(key) else return
  _ = state.drafts.update(id, draft => { draft.status = :obsolete })
  _ = state.articles.update(key, article => { article.removal_draft = none })
}
