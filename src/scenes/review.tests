// Previewing, publishing and rejecting drafts.
import tasks
import server/scenarios { TestClient, anonymous, stored_rows }
import ../main { with_server }
import ./client { credits_at, log_in, propose, publish, set_role, sign_up, submit }

test "a draft is public only once a reviewer has published it" with scenarios {
  with_server(() => {
    (root, ann, bo) = (log_in("root"), sign_up("ann"), sign_up("bo"))
    draft = propose(ann, "AC/DC", "They play rock.")
    expect ann.post("{draft}/publish", "").status() == 403
    expect anonymous().get("/articles/AC%2FDC").status() == 404

    expect set_role(root, "bo", "reviewer") == 204
    expect bo.post("{draft}/publish", "").int_at("edition") == 1
    expect credits_at("/articles/ac%2Fdc") == "ann:They play rock."
    expect ann.get(draft).text_at("status") == "published"
    expect bo.post("{draft}/publish", "").text_at("error") == "closed"
    expect ann.delete(draft).status() == 409
  })
}

test "every title that's accepted can be read" with scenarios {
  with_server(() => {
    root = log_in("root")
    for title in ["a/../b", "./a", `a\..`, "..;a"] {
      expect submit(root, title, 0, "Text.").status() == 400
    }

    for title in [
      "/a",
      "a/",
      "a//b",
      `a\b`,
      "50% off? #1",
      "%2e%2e",
      "a/.../b",
      ".NET",
      "a/.. /b",
      "a/history",
    ] {
      _ = publish(root, root, title, "Text.")
      expect anonymous().get("/articles/{title.percent_encode()}").text_at("title") == title
    }
  })
}

test "of two drafts of one edition that are published at once, one is refused" with scenarios {
  with_server(() => {
    (root, ann) = (log_in("root"), sign_up("ann"))
    texts = ["Cats purr.", "Cats hunt."]
    drafts = texts.map(text => propose(ann, "Cats", text))
    replies =
      simulate(only: [], () => tasks.map_index(2, i => root.post("{drafts[i]}/publish", "")))
    winner = if replies[0].status() == 201 { 0 } else { 1 }
    expect replies[1 - winner].text_at("error") == "stale_base"
    expect anonymous().get("/articles/Cats").text_at("text") == texts[winner]
    expect submit(ann, "cats", 0, "Cats nap.").text_at("error") == "stale_base"
  })
}

// Returns about how many bytes the server stores more than it did before these editions.
fn cost_of(reviewer: TestClient, title: Str, texts: [Text]) -> Int {
  before = stored_bytes()
  for text in texts { _ = publish(reviewer, reviewer, title, text) }
  stored_bytes() - before
}

fn stored_bytes() -> Int { stored_rows().sum(row => row.key.size + row.value.size) }

// Returns `count` lines of `size` words, each of which begins with `mark`.
fn lines_of(mark: Str, count: Int, size: Int) -> Text {
  List
    .filled_by(count, line => List.filled_by(size, at => "{mark}{line}x{at}").join(" "))
    .join("\n")
}

test "the longest title doesn't multiply the cost of an article" with scenarios {
  with_server(() => {
    root = log_in("root")
    short = cost_of(root, "A", [lines_of("a", 300, 3)])
    expect cost_of(root, "𝐀".repeat(200), [lines_of("b", 300, 3)]) < 2 * short
  })
}

test "a title is stored a few times for each edition, whatever the editions change" with scenarios {
  (size, kept_size) = each((1, 1), (3, 2), (8, 3), (8, 8))
  with_server(() => {
    (root, longest) = (log_in("root"), "𝐀".repeat(200))
    costs = [("A", "a"), (longest[..], "b")].map(((title, mark)) => {
      cost_of(root, title, [lines_of(mark, 100, size), lines_of(mark, 90, kept_size), ""])
    })

    expect costs[1] - costs[0] < 3 * 10 * longest.size
  })
}

test "a preview shows a reviewer whose words a draft has, and publishes nothing" with scenarios {
  with_server(() => {
    (root, ann, bo) = (log_in("root"), sign_up("ann"), sign_up("bo"))
    _ = publish(root, ann, "Cats", "Cats like fish.")
    draft = propose(bo, "Cats", "Cats like raw fish.")
    expect bo.get("{draft}/preview").status() == 403

    preview = root.get("{draft}/preview")
    expect preview.json_at("passages.1")
      == `{"text":"raw ","contribution":2,"author":"bo","hidden":false}`
    expect preview.json_at("changes.1") == `{"kind":"added","text":"raw "}`
    expect credits_at("/articles/Cats") == "ann:Cats like fish."
  })
}

test "a rejected draft leaves the queue, and its author is told why" with scenarios {
  with_server(() => {
    (root, ann) = (log_in("root"), sign_up("ann"))
    (first, _) = (propose(ann, "Cats", "Cats bark."), propose(ann, "Dogs", "Dogs bark."))
    expect ann.get("/review-queue").status() == 403
    expect root.get("/review-queue").text_at("drafts.0.title") == "Cats"

    expect ann.post("{first}/reject", `{"reason":"No."}`).status() == 403
    expect root.post("{first}/reject", `{"reason":"They don't."}`).status() == 204
    expect root.get("/review-queue").text_at("drafts.0.title") == "Dogs"
    expect ann.get(first).text_at("reason") == "They don't."
    expect root.post("{first}/publish", "").text_at("error") == "closed"
  })
}
