// Runs the longest article through the built server, on real sockets and files, and kills it after
// a flag.
import exec
import json { Json }
import random
import settings
import unix
import web

data Login is Json { name: Text, password: Text }
data Session is Json { token: Text }
pub data Draft is Json { title: Text, base: Int, text: Text }
data Submitted is Json { id: Text }
data Published is Json { contribution: Int }
data Edition is Json { text: Text }

pub data Flag is Json {
  reason: Text = "From a book.",
  only: List<Text>? = none,
  except: List<Text>? = none,
}

pub data Entry { contribution: Int, words: Int, excerpt: Text }
pub data Contributions { contributions: List<Entry> }
pub Contributions is Json

pub data Removal { draft: Text }
pub data Flagged is Json { removals: List<Removal> }

const admin_password = "a long password"

// Starts the server, and waits until it says that it's ready.
pub fn start() -> exec.Child {
  program = settings.program("PROGRAM") else panic("PROGRAM isn't set")
  options = exec.Start {
    output: :pipe,
    error: :inherit,
    overrides: exec.any_environment(),
    env: [
      exec.Variable { name: "ADMIN_NAME", value: "root" },
      exec.Variable { name: "ADMIN_PASSWORD", value: admin_password },
    ],
  }

  :started(server) = exec.start(program, options) else panic("the server didn't start")
  if Exec.stream(server, :output)?.next() is none { panic("the server didn't start") }
  server
}

// Returns 40,000 words in 200,000 bytes, which are both limits. Every fifth word is "zzzz" if
// `is_marked`. The sentences are the shortest that are remembered, so they take the most rows.
fn longest_text(is_marked: Bool) -> Text {
  var rng = random.new(1), text = ""
  for at in 0..40_000 {
    word = rng.below(65_536).hex(4)
    text.add(if is_marked and at % 5 == 0 { "zzzz" } else { word })
    text.add(if at % 3 == 2 { "\n" } else { " " })
  }

  text
}

// Returns up to 40,000 characters. Each Chinese one has a mark, and then as many Thai letters as
// are too few for a passage if `has_thai`. Those take the most rows when they're removed.
fn unspaced_text(has_thai: Bool) -> Text {
  var rng = random.new(1), text = ""
  for at in 0..40_000 / 24 {
    text.add("{letter(0x4e00 + at)}[citation needed]")
    if not has_thai { continue }
    for _ in 0..23 { text.push_char(letter(0xe01 + rng.below(46))) }
  }

  text
}

fn letter(code: Int) -> Char { Char.of(u32(code)) else panic("these are all letters") }

pub fn flag(api: web.Client, contribution: Int, new: Flag = Flag {}) -> Flagged {
  request = web.Request { method: "PUT", body: :json(json.encode(new)) }
  json.decode<Flagged>(api.request("/contributions/{contribution}/flag", request).body)
}

fn remove_unspaced_text(api: web.Client) {
  honest = unspaced_text(has_thai: false)
  _ = publish(api, Draft { title: "Mixed", base: 0, text: honest })
  improper = publish(api, Draft { title: "Mixed", base: 1, text: unspaced_text(has_thai: true) })
  for removal in flag(api, improper).removals {
    _ = api.post_json<Published>("/drafts/{removal.draft}/publish", "\{}")
  }

  if api.get_json<Edition>("/articles/Mixed").text != honest {
    panic("the removal didn't take out just the Thai letters")
  }
}

// Returns a table of 10,000 rows. Each has two words and a sign, and one more word if `is_marked`.
// That's then 40,000 words in 200,000 bytes, which are both limits.
fn longest_table(is_marked: Bool, is_swapped: Bool = false) -> Text {
  var rng = random.new(2), text = ""
  for _ in 0..10_000 {
    (first, second) = (rng.below(65_536).hex(4), rng.below(65_536).hex(4))
    (left, right) = if is_swapped { (second, first) } else { (first, second) }
    text.add("|{left}{if is_marked { " zzzz" } else { "" }} =|{right}|\n")
  }

  text
}

// Returns the status that publishing the draft is refused with, or "".
fn refusal(api: web.Client, draft: Str) -> Text {
  _ = api.post_json<Published>("/drafts/{draft}/publish", "\{}") catch e { return "{e.code}" }
  ""
}

fn remove_from_table(api: web.Client) {
  honest = longest_table(is_marked: false)
  _ = publish(api, Draft { title: "Table", base: 0, text: honest })
  improper = publish(api, Draft { title: "Table", base: 1, text: longest_table(is_marked: true) })
  _ = flag(api, improper)
  shown = api.get_json<Edition>("/articles/Table").text
  if shown != longest_table(is_marked: true).replace("zzzz", "[…]") { panic("a row was altered") }

  unseeing = Draft { title: "Table", base: 2, text: honest }
  id = api.post_json<Submitted>("/drafts", json.encode(unseeing)).id
  _ = api.request("/contributions/{improper}/flag", web.Request { method: "DELETE" })
  if refusal(api, id) != "409" { panic("a draft deleted words that it never saw") }

  for removal in flag(api, improper).removals {
    _ = api.post_json<Published>("/drafts/{removal.draft}/publish", "\{}")
  }

  if api.get_json<Edition>("/articles/Table").text != honest { panic("the table was damaged") }
  _ = publish(api, Draft {
    title: "Table",
    base: 3,
    text: longest_table(is_marked: false, is_swapped: true),
  })

  if listed_words(api)[0] != 0 { panic("reordering the rows' words earned credit") }
}

// It sends 100 quotations and 200,000 bytes, which are both limits. They spare the first
// contribution's first and last 400 words.
fn remove_quoted_text(api: web.Client) {
  text = longest_text(is_marked: false)
  only: List<Text> = List.filled_by(99, at => copy text[2_000 * at..2_000 * (at + 1)])
  for removal in flag(api, 1, Flag { only, except: [copy text[..2_000]] }).removals {
    _ = api.post_json<Published>("/drafts/{removal.draft}/publish", "\{}")
  }

  _ = api.get("/contributions/1")
  if api.get_json<Edition>("/articles/Long?edition=1").text
      != "{text[..2_000]}[…]\n{text[198_000..]}" {
    panic("the flag didn't hide just the quoted words")
  }

  if api.get_json<Edition>("/articles/Copy").text.words().count() != 640 {
    panic("the removal didn't take out just the quoted words")
  }
}

pub fn publish(api: web.Client, take draft: Draft) -> Int {
  id = api.post_json<Submitted>("/drafts", json.encode(draft)).id
  _ = api.get("/drafts/{id}/preview")
  api.post_json<Published>("/drafts/{id}/publish", "\{}").contribution
}

pub fn log_in() -> web.Client {
  url = settings.url("URL") else panic("URL isn't set")
  var api = web.Client { site: web.site(url) }
  login = Login { name: "root", password: admin_password }
  api.auth = web.bearer_from_secret(api.post_json<Session>("/login", json.encode(login)).token, url)
  api
}

fn listed_words(api: web.Client) -> List<Int> {
  api.get_json<Contributions>("/members/root/contributions").contributions.map(it => it.words)
}

fn main() {
  var server = start()
  api = log_in()

  marked = longest_text(is_marked: true)
  _ = publish(api, Draft { title: "Long", base: 0, text: longest_text(is_marked: false) })
  improper = publish(api, Draft { title: "Long", base: 1, text: marked })
  _ = publish(api, Draft { title: "Copy", base: 0, text: marked })
  if api.get_json<Edition>("/articles/Copy").text != marked { panic("the text was altered") }
  if listed_words(api) != [0, 8_000, 40_000] { panic("the new words were miscounted") }

  flagged = flag(api, improper)
  if flagged.removals.size != 2 { panic("the copy wasn't found") }

  _ = exec.stop(server, :kill, 0s)
  server = start()
  _ = api.get("/contributions/{improper}")
  for removal in flagged.removals {
    _ = api.post_json<Published>("/drafts/{removal.draft}/publish", "\{}")
  }

  replies = [
    api.get("/articles/Long?edition=2"),
    api.get("/articles/Long/authors"),
    api.get("/members/root/contributions"),
    api.get("/articles/Long/compare?from=1&to=2"),
    api.get("/articles/Copy/compare?from=1&to=2"),
  ]

  if replies.any(reply => reply.body.contains("zzzz")) { panic("a suppressed word was shown") }
  if api.get_json<Edition>("/articles/Copy").text.words().count() != 32_000 {
    panic("the removal didn't take out just the suppressed words")
  }

  remove_quoted_text(api)
  remove_unspaced_text(api)
  remove_from_table(api)

  // On Windows, :term is a kill.
  stopped = exec.stop(server, :term, 10s)
  if stopped is not :exited(0) and Process.system() is not :windows {
    panic("the server didn't stop cleanly")
  }
}
