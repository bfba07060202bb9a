// The routes with which contributors submit drafts and follow them.
import error
import json { Json }
import server/http { Created, Reply, Request, Response, SignedIn }
import server/verbs { Verbs }
import ./access { Administrator }
import ./paging { Wanted }
import ./publishing
import ./state { ArticleText, database, Draft, Kind, max_text_bytes, Note }
import ./titles { Title }
import ./unseen_words
import ./words

// Publishing is one change, to which review.stet gives five seconds. This leaves it room.
const max_words = 40_000

pub fn add_routes(edit router: http.Router<Text>) {
  router.read("GET /drafts", list)
  router.read("GET /drafts/:id", show)
  router.write("DELETE /drafts/:id", withdraw)
  router.write("DELETE /members/:name/drafts", delete_unpublished)

  // JSON may spell one byte of text with six.
  router.with(http.Options { max_body: 7 * max_text_bytes }, group => {
    group.write("POST /drafts", submit)
  })
}

data NewDraft is Json { title: Title, base: Size = 0, text: ArticleText, note: Note = "" }
data Submitted is Json { id: Text }

fn submit(caller: SignedIn<Text>, request: Request, new: NewDraft) -> Response {
  word_count = request.compute(() => words.split(new.text).size)
  error.check(word_count <= max_words, "The text has too many words.", code: "too_many_words")
  database.write(request, caller, (state, tx) => {
    article = titles.key(new.title)
    publishing.check_base(state, article, new.base)
    id = tx.new_id()
    state.drafts.insert(id, Draft {
      author_id: tx.user_id,
      author: access.name_of(tx),
      title: new.title,
      base: new.base,
      text: new.text,
      note: new.note,
      submitted_at: tx.now,
      hidden: unseen_words.hidden_words(state, article),
    })

    Created(Submitted { id }).respond()
  })
}

// Lists leave out the text, and a removal or a published draft has none.
pub data DraftView {
  id: Text,
  author: Text,
  title: Text,
  base: Int,
  note: Text,
  submitted_at: Moment,
  kind: Kind,
  status: Text,
  contribution: Int?,
  reason: Text?,
  text: Text? = none,
}

pub DraftView is Json

pub fn view(id: Str, draft: Draft) -> DraftView {
  DraftView {
    id,
    author: draft.author,
    title: draft.title,
    base: draft.base,
    note: draft.note,
    submitted_at: draft.submitted_at,
    kind: draft.kind,
    status: match draft.status {
      :open => "open"
      :published(_) => "published"
      :rejected(_) => "rejected"
      :obsolete => "obsolete"
    },
    contribution: if draft.status is :published(contribution) { contribution } else { none },
    reason: if draft.status is :rejected(reason) { reason } else { none },
  }
}

pub data DraftList { drafts: List<DraftView>, next: Text? }
pub DraftList is Json { writes_null = true }

fn list(caller: SignedIn<Text>, request: Request, wanted: Wanted) -> DraftList {
  database.read(request, state => {
    own = state.drafts.all_with_key(it => it.author, caller.id).reversed()
    page = own.page(wanted.from, wanted.limit, (id, draft) => view(id, draft))
    DraftList { drafts: page.items, next: page.next }
  })
}

fn show(caller: SignedIn<Text>, request: Request, id: Str) -> DraftView {
  database.read(request, state => {
    draft = access.readable_draft(state, caller, id)
    DraftView { ..view(id, draft), text: if draft.is_withdrawable() { draft.text } else { none } }
  })
}

fn withdraw(caller: SignedIn<Text>, request: Request, id: Str) -> Response {
  database.write(request, caller, (state, tx) => {
    if not access.own_draft(state, tx, id).is_withdrawable() {
      fail error.conflict(
        "A removal or a published draft can't be withdrawn.",
        code: "not_withdrawable",
      )
    }

    state.drafts.remove(id)
    http.empty(204)
  })
}

// Anyone can join and fill the memory with drafts, and rejecting one frees nothing.
fn delete_unpublished(caller: Administrator, request: Request, name: Str) -> Response {
  database.write(request, caller, (state, tx) => {
    access.check_role(tx, :administrator)
    tx.allow_when_full()
    member = error.found(tx.members.any_by_name(name))
    for id in state.drafts.all_with_key(it => it.unpublished, member.id).keys() {
      state.drafts.remove(id)
    }

    http.empty(204)
  })
}
