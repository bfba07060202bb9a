// These tests break each rule in `State.rules` on purpose. The routes never do, so nothing else
// would notice if a rule were weakened or removed.

import ./access { Role }
import ./quotations { Quotations }
import ./scopes { Scope }
import ./spans { Span }

fn draft_by(author: Str, base: Size = 0) -> Draft {
  Draft {
    author_id: author,
    author,
    title: "Cats",
    base,
    text: "Purr.",
    note: "",
    submitted_at: Moment.epoch(),
  }
}

// Saves the draft as edition `number`, which is also its contribution's number.
fn publish(edit state: State, draft: Str, number: Size, text: Str = "Purr.", origin: Int = 1) {
  contribution = Contribution {
    article: "cats",
    edition: number,
    author: "ann",
    reviewer_id: "bo",
    published_at: Moment.epoch(),
  }

  passages: List<Passage> = [Passage { text, origin }]
  edition = Edition { draft, contribution: number, passages }
  state.contributions.put(number, contribution)
  state.memory.record(number, "cats", Credited.of([]), Credited.of([]))
  state.editions.put(("cats", number), edition)
  state.layouts.put(("cats", number), Layout {
    sizes: [text.size],
    runs: places.pack([Origin(origin, 0)]),
  })

  state.articles.put("cats", Article { title: "Cats", latest: number, origins: [origin] })
}

fn with_one_edition() -> State {
  var before = State {}
  publish(edit before, "closed", 1)
  before.drafts.put("closed", Draft { ..draft_by("ann", 1), status: :published(1) })
  before.drafts.put("stale", draft_by("ann", 0))
  before.drafts.put("fresh", draft_by("ann", 1))
  before.drafts.put("cy's", draft_by("cy", 1))
  before
}

// Returns the first rule that Bo breaks by this edit, or "". The article starts with one edition.
fn broken_rule(role: Role, make_edit: fn(edit State)) -> Text {
  broken_from(with_one_edition(), role, make_edit)
}

fn broken_from(before: State, role: Role, make_edit: fn(edit State)) -> Text {
  var after = copy before, tx = saved_state.fake_tx("bo", Moment.epoch(), role.rank)
  make_edit(edit after)
  saved_state.run_rules(before, after, edit tx)
  if tx.broken_rule is some(rule) { "{rule.text()}" } else { "" }
}

test "history is never rewritten" {
  rule = "history is never rewritten"
  expect broken_rule(:administrator, state => state.editions.remove(("cats", 1))) == rule
  expect broken_rule(:administrator, state => state.layouts.remove(("cats", 1))) == rule
  expect broken_rule(:administrator, state => state.contributions.remove(1)) == rule
  expect broken_rule(:administrator, state => publish(edit state, "fresh", 1)) == rule
  expect broken_rule(:administrator, state => state.articles.remove("cats")) == rule
  expect rule == broken_rule(:administrator, state => {
    _ = state.articles.update("cats", article => { article.latest = 0 })
  })
}

test "only a reviewer publishes" {
  expect broken_rule(:reviewer, state => publish(edit state, "fresh", 2)) == ""
  expect broken_rule(:contributor, state => publish(edit state, "fresh", 2))
    == "only a reviewer publishes"
  expect "only a reviewer publishes" == broken_rule(:contributor, state => {
    _ = state.articles.update("cats", article => { article.title = "Dogs" })
  })
}

test "an edition comes from an open draft of the one before it" {
  (draft, number) = each(("stale", 2), ("closed", 2), ("missing", 2), ("fresh", 3))
  expect broken_rule(:reviewer, state => publish(edit state, draft, number))
    == "an edition comes from an open draft of the one before it"
}

test "an article lists the origins of its latest edition" {
  rule = "an article lists the origins of its latest edition"
  wrong: List<Int> = each([], [2], [1, 2])
  expect rule == broken_rule(:reviewer, state => {
    if each(true, false) { publish(edit state, "fresh", 2) }
    _ = state.articles.update("cats", article => { article.origins = wrong })
  })

  expect rule == broken_rule(:reviewer, state => {
    _ = state.articles.update("cats", article => { article.latest = 2 })
  })
}

test "an edition has its draft's text and author" {
  (draft, text) = each(("fresh", "Woof."), ("cy's", "Purr."))
  expect broken_rule(:reviewer, state => publish(edit state, draft, 2, text))
    == "an edition has its draft's text and author"
}

test "every word's origin is a recorded contribution" {
  expect broken_rule(:reviewer, state => publish(edit state, "fresh", 2, origin: 3))
    == "every word's origin is a recorded contribution"
  expect "every word's origin is a recorded contribution" == broken_rule(:reviewer, state => {
    publish(edit state, "fresh", 2)
    state.layouts.remove(("cats", 2))
  })
}

const flag: Flag = Flag { administrator: "bo", reason: "From a book.", flagged_at: Moment.epoch() }

test "suppressed words aren't published again" {
  rule = broken_rule(:administrator, state => {
    state.flags.put(1, flag)
    publish(edit state, "fresh", 2)
  })

  expect rule == "suppressed words aren't published again"
}

// The article's one word is at place 0.
fn covering(place: Size) -> Scope {
  Scope { quotations: Quotations { only: ["purr"] }, covered: [(place, Span { start: 0, end: 3 })] }
}

test "a flag with quotations only keeps out the words that it covers" {
  place = each(0..2)
  rule = broken_rule(:administrator, state => {
    state.flags.put(1, flag)
    state.scopes.set(1, covering(place))
    publish(edit state, "fresh", 2)
  })

  expect rule == if place == 0 { "suppressed words aren't published again" } else { "" }
}

test "a passage keeps the origins that it first had" {
  var before = with_one_edition()
  text = credits.Credited.of([Piece { text: "a b c d e f", origin: Origin(1) }])
  before.memory.record(1, "cats", credits.Credited.of([]), text)
  expect broken_from(before, :reviewer, state => { state.memory = Memory.new() })
    == "a passage keeps the origins that it first had"
}

test "only an administrator flags, and only what was published" {
  rule = "only an administrator flags, and only what was published"
  expect broken_rule(:reviewer, state => state.flags.put(1, flag)) == rule
  expect broken_rule(:reviewer, state => state.scopes.set(1, covering(0))) == rule
  expect broken_rule(:administrator, state => state.flags.put(2, flag)) == rule
}

const removal_rule = "a flag leaves a removal draft wherever its words survive"

fn removal_by(author: Str) -> Draft { Draft { ..draft_by(author, 1), kind: :removal } }

fn flag_with(edit state: State, take removal: Draft) {
  state.flags.put(1, flag)
  state.drafts.put("removal", removal)
  _ = state.articles.update("cats", article => { article.removal_draft = "removal" })
}

test "a flag leaves a removal draft wherever its words survive" {
  expect broken_rule(:administrator, state => flag_with(edit state, removal_by("bo"))) == ""
  expect broken_rule(:administrator, state => state.flags.put(1, flag)) == removal_rule

  wrong = each(
    Draft { ..removal_by("bo"), status: :published(1) },
    Draft { ..removal_by("bo"), kind: :revision },
    Draft { ..removal_by("bo"), base: 0 },
    Draft { ..removal_by("bo"), title: "Dogs" },
  )

  expect broken_rule(:administrator, state => flag_with(edit state, wrong)) == removal_rule
}

test "a change to what a flag covers leaves a removal draft wherever those words survive" {
  var before = with_one_edition()
  before.flags.put(1, flag)
  before.scopes.set(1, covering(1))
  expect broken_from(before, :administrator, state => state.scopes.set(1, covering(2))) == ""
  wider = each(some(covering(0)), none)
  expect broken_from(before, :administrator, state => state.scopes.set(1, wider)) == removal_rule
}

test "a removal draft lasts as long as its flag" {
  var before = with_one_edition()
  flag_with(edit before, removal_by("ann"))
  expect removal_rule == broken_from(
    before,
    :administrator,
    state => each(
      state.drafts.remove("removal"),
      state.drafts.put("removal", Draft { ..removal_by("ann"), status: :obsolete }),
      state.articles.put("cats", Article { title: "Cats", latest: 1, origins: [1] }),
    ),
  )
}

test "an upgrade may divide an edition again, and do nothing else to history" {
  var before = with_one_edition()
  before.memory = Memory.new()
  expect broken_from(before, :contributor, state => divide(edit state, ["Pu", "rr."])) == ""
  expect "an upgrade keeps every edition's text" == broken_from(
    before,
    :administrator,
    state => each(
      divide(edit state, ["Woof."]),
      publish(edit state, "fresh", 2),
      state.editions.remove(("cats", 1)),
      state.flags.put(1, flag),
      state.articles.put("cats", Article { title: "Cats", latest: 1, origins: [] }),
    ),
  )

  expect broken_rule(:administrator, state => divide(edit state, ["Pu", "rr."]))
    == "history is never rewritten"
}

fn divide(edit state: State, texts: [Str]) {
  state.divide_again("cats", 1, texts.map(text => Piece { text, origin: Origin(1, 0) }))
}

test "a draft belongs to the member who submitted it" {
  expect broken_rule(:contributor, state => state.drafts.put("new", draft_by("bo"))) == ""
  expect broken_rule(:contributor, state => state.drafts.put("new", draft_by("ann")))
    == "a draft belongs to the member who submitted it"
}

fn add_drafts(edit state: State, count: Int) {
  for i in 0..count { state.drafts.put("{i}", draft_by("bo")) }
}

test "a member has at most 100 unpublished drafts" {
  expect broken_rule(:contributor, state => add_drafts(edit state, 100)) == ""
  expect broken_rule(:contributor, state => add_drafts(edit state, 101))
    == "You have too many unpublished drafts."
}
