// Flags contributions. Editions are redacted as they're read, so one small change hides the
// covered words everywhere at once, and lifting its flag loses nothing.
import error
import server/saved_state { Tx }
import ./access
import ./credits { ContributionId, Origin }
import ./scopes { Scope }
import ./state { Article, Draft, Flag, State }

// With no `scope`, the flag covers all of the contribution's words. It replaces any earlier one.
pub fn flag(
  edit state: State,
  edit tx: Tx,
  id: ContributionId,
  raised: Flag,
  scope: Scope? = none,
) {
  claim if (old tx).role >= 2 and state.contributions.has(id) { succeeds and state.flags.has(id) }
  claim if succeeds and (old state).is_valid() { state.is_valid() }

  // Whatever the last flag covered, just the scope's words are suppressed now, and nobody else's
  // are affected.
  claim if succeeds {
    every origin: Origin {
      if origin.contribution != id {
        state.is_suppressed(origin) == (old state).is_suppressed(origin)
      } else if scope is some(part) and origin.place is some(place) {
        is_listed = part.covered.any(it => it.0 == place)
        if state.is_suppressed(origin) {
          is_listed
        } else {
          not is_listed or origin.voucher is not none
        }
      } else {
        state.is_suppressed(origin)
      }
    }
  }

  spec was_valid = state.is_valid()
  access.check_role(tx, :administrator)
  if not state.contributions.has(id) { fail error.not_found() }
  tx.allow_when_full()
  state.flags.put(id, raised)
  state.scopes.set(id, scope)
  keys = state.articles.all_with_key(it => it.origin, id).keys()
  for done, key in keys {
    invariant if was_valid { state.is_consistent() }
    invariant if was_valid {
      every other: Text { state.is_covered(other) or keys[done..].has(other) }
    }

    update_removal_draft(edit state, edit tx, raised, key)
  }
}

pub fn lift_flag(edit state: State, tx: Tx, id: ContributionId) {
  claim if tx.role >= 2 and (old state).flags.has(id) { succeeds and not state.flags.has(id) }
  claim if succeeds and (old state).is_valid() { state.is_valid() }

  spec was_valid = state.is_valid()
  access.check_role(tx, :administrator)
  if not state.flags.has(id) { fail error.not_found() }
  state.flags.remove(id)
  state.scopes.set(id, none)
  for key in state.articles.all_with_key(it => it.origin, id).keys() {
    invariant if was_valid { state.is_valid() }

    article = state.articles.get(key) else panic("the index lists only stored articles")
    if not state.needs_removal(key, article) { drop_removal_draft(edit state, key) }
  }
}

// Gives the article a removal draft just if it needs one, in the name of whoever `raised` the flag.
pub fn update_removal_draft(edit state: State, edit tx: Tx, raised: Flag, key: Str) {
  claim if (old state).is_consistent() { state.is_consistent() }
  claim every other: Text {
    if other == key or (old state).is_covered(other) { state.is_covered(other) }
  }

  article = state.articles.get(key) else panic("the index lists only stored articles")
  if not state.needs_removal(key, article) { return drop_removal_draft(edit state, key) }
  if article.removal_draft is not none { return }
  id = tx.new_id()
  state.drafts.insert(id, Draft {
    author_id: tx.user_id,
    author: raised.administrator,
    title: article.title,
    base: article.latest,
    text: "",
    note: "Removes the words of suppressed contributions.",
    submitted_at: tx.now,
    kind: :removal,
  })

  state.articles.put(key, Article { ..article, removal_draft: id })
}

pub fn drop_removal_draft(edit state: State, key: Str) {
  claim if (old state).is_consistent() { state.is_consistent() }

  id = state.removal_draft(key) else return
  _ = state.drafts.update(id, draft => { draft.status = :obsolete })
  _ = state.articles.update(key, article => { article.removal_draft = none })
}
