// The calls that scenes make to the server, and short forms of its replies.
import json { Json }
import server/scenarios { Reply, TestClient, anonymous, as_user }

// ## Accounts

pub fn log_in(name: Str) -> TestClient {
  as_user(name)
    .with_login(anonymous().post("/login", "name={name}&password={name}+password", :form))
}

pub fn sign_up(name: Str) -> TestClient {
  as_user(name).with_login(anonymous().post("/join", "name={name}&password={name}+password", :form))
}

pub fn set_role(by: TestClient, name: Str, role: Str) -> Int {
  by.put("/members/{name}/role", json.object().put("role", role).finish()).status()
}

// ## Drafts

pub fn submit(author: TestClient, title: Str, base: Int, text: Str) -> Reply {
  author.post(
    "/drafts",
    json.object().put("title", title).put("base", base).put("text", text).finish(),
  )
}

// Submits a draft of the article's latest edition, and returns its path.
pub fn propose(author: TestClient, title: Str, text: Str) -> Text {
  article = anonymous().get("/articles/{title.percent_encode()}")
  base = if article.status() == 404 { 0 } else { article.int_at("edition") }
  "/drafts/{submit(author, title, base, text).text_at("id")}"
}

// Returns the contribution's number.
pub fn publish(reviewer: TestClient, author: TestClient, title: Str, text: Str) -> Int {
  reviewer.post("{propose(author, title, text)}/publish", "").int_at("contribution")
}

// Returns the error's code, or "" if the text was published.
pub fn refusal(reviewer: TestClient, title: Str, text: Str) -> Text {
  reply = reviewer.post("{propose(reviewer, title, text)}/publish", "")
  if reply.status() == 201 { "" } else { reply.text_at("error") }
}

// Returns the paths of the open drafts, oldest first.
pub fn queue(reviewer: TestClient) -> List<Text> {
  queued_ids(reviewer, []).map(id => "/drafts/{id}")
}

// Returns the ids of the open drafts whose fields have these values, oldest first.
pub fn queued_ids(reviewer: TestClient, fields: [(Str, Str)]) -> List<Text> {
  reply = reviewer.get("/review-queue?limit=200")
  List
    .filled_by(reply.int_at("drafts.size"), i => "drafts.{i}")
    .filter(draft => fields.all(((name, value)) => reply.text_at("{draft}.{name}") == value))
    .map(draft => reply.text_at("{draft}.id"))
}

pub fn queued_titles(root: TestClient) -> List<Text> {
  queue(root).map(draft => root.get(draft).text_at("title")).sorted()
}

// ## Flags

pub fn flag(by: TestClient, contribution: Int) -> Reply {
  by.put("/contributions/{contribution}/flag", `{"reason":"From a book."}`)
}

pub data PartFlag is Json {
  reason: Text = "From a book.",
  only: List<Text>? = none,
  except: List<Text>? = none,
}

pub fn flag_part(by: TestClient, lists: PartFlag, contribution: Int = 2) -> Reply {
  by.put("/contributions/{contribution}/flag", json.encode(lists))
}

pub fn removals_in(reply: Reply) -> List<Text> {
  List.filled_by(reply.int_at("removals.size"), i => reply.text_at("removals.{i}.title"))
}

pub fn lift_flag(by: TestClient, contribution: Int) {
  expect by.delete("/contributions/{contribution}/flag").status() == 204
}

// The article has to have one open removal draft.
pub fn publish_removal(reviewer: TestClient, title: Str) {
  [id] = queued_ids(reviewer, [("title", title), ("kind", "removal")])
    else panic("{title} doesn't have just one removal draft")
  expect reviewer.post("/drafts/{id}/publish", "").status() == 201
}

// ## What readers see

pub fn text_of(title: Str) -> Text { anonymous().get("/articles/{title}").text_at("text") }

// Shows each passage after its author, as in "ann:Cats |bo:purr."
pub fn credits_at(path: Str) -> Text {
  reply = anonymous().get(path)
  List
    .filled_by(reply.int_at("passages.size"), i => {
      is_hidden = reply.json_at("passages.{i}.hidden") == "true"
      author = if is_hidden { "" } else { reply.text_at("passages.{i}.author") }
      "{author}:{reply.text_at("passages.{i}.text")}"
    })
    .join("|")
}

// Shows each author's count of words, as in "ann:14 cat:7".
pub fn authors_of(title: Str) -> Text {
  reply = anonymous().get("/articles/{title}/authors")
  List
    .filled_by(reply.int_at("authors.size"), i => {
      "{reply.text_at("authors.{i}.name")}:{reply.int_at("authors.{i}.words")}"
    })
    .join(" ")
}

pub fn list_of(name: Str, query: Str = "") -> Reply {
  anonymous().get("/members/{name.percent_encode()}/contributions{query}")
}

// Shows each entry's contribution, words and excerpt, as in "2 3:Cats often purr."
pub fn work_of(name: Str) -> List<Text> {
  list = list_of(name)
  List.filled_by(list.int_at("contributions.size"), i => {
    (id, count) =
      (list.int_at("contributions.{i}.contribution"), list.int_at("contributions.{i}.words"))
    "{id} {count}:{list.text_at("contributions.{i}.excerpt")}"
  })
}
