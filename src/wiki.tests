// Lets the models publish and flag without a server. It has no rule of its own, so what a model
// expects stays in that model's file.
import error
import server/saved_state { Tx }
import ./publishing
import ./quotations { Quotations }
import ./scopes { Scope }
import ./state { Draft, Flag, State }
import ./suppression

// An encyclopedia, in which an administrator called "root" does everything.
pub data Wiki { state: State, tx: Tx }

pub fn Wiki.new() -> Wiki {
  Wiki { state: State.new(), tx: saved_state.fake_tx("root", Moment.epoch(), role: 2) }
}

// Stores a draft of the article's latest edition, and returns its id.
pub fn Wiki.submit(edit self, title: Str, text: Str, author: Str = "ann") -> Text {
  id = @tx.new_id()
  @state.drafts.insert(id, Draft {
    author_id: author,
    author,
    title,
    base: @state.latest(title),
    text,
    note: "",
    submitted_at: @tx.now,
  })

  id
}

pub fn Wiki.publish_draft(edit self, id: Str) { _ = publishing.publish(edit @state, @tx, id) }

pub fn Wiki.publish(edit self, title: Str, text: Str, author: Str = "ann") {
  id = @submit(title, text, author)
  @publish_draft(id)
}

// Returns false if the draft is refused with 409.
pub fn Wiki.try_publish_draft(edit self, id: Str) -> Bool {
  @publish_draft(id) catch error.Error { status: 409, .. } { return false }
  true
}

pub fn Wiki.try_publish(edit self, title: Str, text: Str) -> Bool {
  id = @submit(title, text)
  @try_publish_draft(id)
}

// With no `lists`, it covers the whole contribution.
pub fn Wiki.flag(edit self, id: Int, lists: Quotations? = none) {
  made = @state.contributions.get(id) else panic("only what was published is flagged")
  scope = lists.map(it => Scope.of(@state.credited(made.article, made.edition), id, it))
  raised = Flag { administrator: "root", reason: "", flagged_at: @tx.now }
  suppression.flag(edit @state, edit @tx, id, raised, scope)
}

pub fn Wiki.lift_flag(edit self, id: Int) { suppression.lift_flag(edit @state, @tx, id) }
