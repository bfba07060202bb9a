// What readers get: articles, author lists, histories and comparisons.
import server/scenarios { anonymous }
import ../main { with_server }
import ./client { log_in, publish, sign_up }

test "the author list counts surviving words, most first" with scenarios {
  with_server(() => {
    (root, ann, bo, cy) = (log_in("root"), sign_up("ann"), sign_up("bo"), sign_up("cy"))
    _ = publish(root, cy, "Cats", "Cats like fish.")
    _ = publish(root, bo, "Cats", "Cats like fish. They sleep a lot.")
    _ = publish(root, ann, "Cats", "Most young wild cats like fish. They sleep a lot.")
    _ = publish(root, root, "Cats", "Most young wild cats like fish.")

    expect anonymous().get("/articles/Cats/authors").json_at("authors")
      == `[{"name":"ann","words":3},{"name":"cy","words":3}]`
    expect anonymous().get("/articles/Cats/authors?edition=2").json_at("authors")
      == `[{"name":"bo","words":4},{"name":"cy","words":3}]`
  })
}

test "someone who blanks an article isn't its author" with scenarios {
  with_server(() => {
    (root, ann, mal) = (log_in("root"), sign_up("ann"), sign_up("mal"))
    _ = publish(root, ann, "Cats", "Cats purr.")
    _ = publish(root, mal, "Cats", "\n")
    expect anonymous().get("/articles/Cats/authors").json_at("authors") == "[]"
  })
}

test "older editions can be listed, read and compared" with scenarios {
  with_server(() => {
    (root, ann, bo, reader) = (log_in("root"), sign_up("ann"), sign_up("bo"), anonymous())
    _ = publish(root, ann, "Dogs", "Dogs bark.")
    _ = publish(root, ann, "Cats", "Cats like fish.")
    _ = publish(root, bo, "CATS", "Cats like milk.")
    expect reader.get("/articles").json_at("articles")
      == `[{"title":"Cats","edition":2},{"title":"Dogs","edition":1}]`

    newest = reader.get("/articles/Cats/history?limit=1")
    expect newest.text_at("editions.0.author") == "bo"
    oldest = reader.get("/articles/Cats/history?from={newest.text_at("next")}")
    expect oldest.int_at("editions.size") == 1 and oldest.int_at("editions.0.contribution") == 2

    expect reader.get("/articles/Cats?edition=1").text_at("text") == "Cats like fish."
    changes = reader.get("/articles/Cats/compare?from=1&to=2")
    expect changes.json_at("changes.1") == `{"kind":"removed","text":"fish"}`
    expect changes.json_at("changes.2") == `{"kind":"added","text":"milk"}`

    for missing in ["Cats?edition=0", "Cats?edition=3", "Cats/compare?from=3", "Owls/history"] {
      expect reader.get("/articles/{missing}").status() == 404
    }
  })
}
