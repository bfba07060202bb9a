// The routes with which contributors submit drafts.
import json { Json }
import server/http { Created, Reply, Request, Response, SignedIn }
import server/verbs { Verbs }
import ./state { ArticleText, database, Draft, max_text_bytes, Note }
import ./titles { Title }

pub fn add_routes(edit router: http.Router<Text>) {
  // JSON may spell one byte of text with six.
  router.with(http.Options { max_body: 7 * max_text_bytes }, group => {
    group.write("POST /drafts", submit)
  })
}

data NewDraft is Json { title: Title, base: Size = 0, text: ArticleText, note: Note = "" }
data Submitted is Json { id: Text }

fn submit(caller: SignedIn<Text>, request: Request, new: NewDraft) -> Response {
  database.write(request, caller, (state, tx) => {
    id = tx.new_id()
    state.drafts.insert(id, Draft {
      author_id: tx.user_id,
      title: new.title,
      base: new.base,
      text: new.text,
      note: new.note,
      submitted_at: tx.now,
    })

    Created(Submitted { id }).respond()
  })
}
