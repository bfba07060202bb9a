// The removal drafts that a flag prepares.
import server/scenarios { anonymous }
import ../main { with_server }
import ./client {
  credits_at, flag, log_in, propose, publish, publish_removal, queue, sign_up, text_of,
}
import ./samples { edit_mill, spread_stolen_text, stolen }

test "a flag prepares a removal draft for each article that still has its words" with scenarios {
  with_server(() => {
    (root, bo) = spread_stolen_text()
    _ = publish(root, bo, "Roofs", stolen)
    _ = publish(root, bo, "Roofs", "They leak.")
    for _ in 0..2 {
      flagged = flag(root, 2)
      expect [0, 1].map(i => "/drafts/{flagged.text_at("removals.{i}.draft")}") == queue(root)
    }

    expect queue(root).map(draft => root.get(draft).text_at("title")) == ["Cats", "Night"]

    for draft in queue(root) {
      expect root.get(draft).text_at("kind") == "removal"
      expect root.delete(draft).status() == 409
      expect root.post("{draft}/reject", `{"reason":"No."}`).status() == 409
      expect root.post("{draft}/publish", "").status() == 201
      expect root.get(draft).text_at("status") == "published"
    }

    expect credits_at("/articles/Cats") == "ann:Cats purr. They hunt."
    expect anonymous().get("/articles/Night").text_at("text") == "It is dark.\n\nOwls hoot."
    expect anonymous().get("/articles/Cats?edition=2").text_at("text")
      == "Cats purr. […] They hunt."
  })
}

test "one removal draft serves an article's flags, and lasts until the last is lifted"
    with scenarios {
  with_server(() => {
    (root, _) = spread_stolen_text()
    for contribution in [1, 2] { _ = flag(root, contribution) }
    expect queue(root).size == 2
    expect credits_at("/articles/Cats") == ":[…]"

    _ = root.delete("/contributions/2/flag")
    [cats] = queue(root) else panic("only Cats has suppressed words")
    expect root.get("{cats}/preview").text_at("passages.0.author") == "mal"
    _ = root.delete("/contributions/1/flag")
    expect root.get(cats).text_at("status") == "obsolete"
  })
}

test "an edit of the redacted text is published, and makes the removal obsolete" with scenarios {
  with_server(() => {
    (root, ann, bo) = (log_in("root"), sign_up("ann"), sign_up("bo"))
    _ = publish(root, ann, "Cats", "Cats sit on the mat.")
    _ = publish(root, bo, "Cats", "Cats sit on the stolen rug, or the mat.")
    _ = flag(root, 2)
    removal = queue(root)[0]
    _ = publish(root, ann, "Cats", "Cats sit on the mat all day.")
    expect root.get(removal).text_at("status") == "obsolete"
    expect anonymous().get("/articles/Cats/authors").json_at("authors")
      == `[{"name":"ann","words":7}]`
  })
}

test "a suppressed article can be written afresh, but not reverted to" with scenarios {
  with_server(() => {
    (root, ann, mal) = (log_in("root"), sign_up("ann"), sign_up("mal"))
    copied = "History\nParis is the glittering jewel of all Europe."
    _ = publish(root, mal, "Paris", copied)
    _ = flag(root, 1)
    expect root.post("{queue(root)[0]}/publish", "").status() == 201

    fresh = "History\nParis is a city on the Seine."
    _ = publish(root, ann, "Paris", fresh)
    expect credits_at("/articles/Paris") == "ann:{fresh}"
    expect root.post("{propose(mal, "Paris", copied)}/publish", "").text_at("error")
      == "suppressed_words"
  })
}

// README.md gives this and the next as limits.
test "a removal takes the citation after a removed word, whoever wrote it" with scenarios {
  anns = "The mill closed in 1950.[1] It is old."
  with_server(() => {
    root = edit_mill(anns, anns.replace("1950", "1950 after the flood"))
    _ = flag(root, 2)
    publish_removal(root, "Mill")
    expect text_of("Mill") == "The mill closed in 1950. It is old."
  })
}

test "a removal doesn't bring back the words that were overwritten" with scenarios {
  with_server(() => {
    root =
      edit_mill("The mill was built in 1820 by John Hale.", "The mill was built in 1999 by aliens.")
    _ = flag(root, 2)
    publish_removal(root, "Mill")
    expect text_of("Mill") == "The mill was built in by."
  })
}
