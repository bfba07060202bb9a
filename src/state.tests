// These tests break each rule in `State.rules` on purpose. The routes never do, so nothing else
// would notice if a rule were weakened or removed.

// Returns whether the rules let `user_id` make this edit, starting from a State in which Ann has
// one draft.
fn is_allowed(user_id: Str, make_edit: fn(edit State)) -> Bool {
  var before = State {}
  before.drafts.put("0", draft_by("ann"))
  var after = copy before, tx = saved_state.fake_tx(user_id, Moment.epoch())
  make_edit(edit after)
  saved_state.run_rules(before, after, edit tx)
  tx.broken_rule is none
}

fn draft_by(author_id: Str) -> Draft {
  Draft {
    author_id,
    author: author_id,
    title: "Cats",
    base: 0,
    text: "Purr.",
    note: "",
    submitted_at: Moment.epoch(),
  }
}

test "a draft belongs to the member who submitted it" {
  expect is_allowed("bo", state => state.drafts.put("1", draft_by("bo")))
  expect not is_allowed("bo", state => state.drafts.put("1", draft_by("ann")))
}

test "a member has at most 100 unpublished drafts" {
  expect is_allowed("ann", state => for i in 1..100 { state.drafts.put("{i}", draft_by("ann")) })
  expect not is_allowed(
    "ann",
    state => for i in 1..101 { state.drafts.put("{i}", draft_by("ann")) },
  )
}
