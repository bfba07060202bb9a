// A flag hides its words everywhere, and keeps them from being published again.
import tasks
import server/scenarios { anonymous, power_loss, start }
import ../main { with_server }
import ./client { credits_at, flag, log_in, propose, publish, queue, refusal, set_role, sign_up }
import ./samples { spread_stolen_text, stolen }

test "a flag hides its words in every article, older edition and comparison" with scenarios {
  with_server(() => {
    (root, bo) = spread_stolen_text()
    _ = publish(root, bo, "Cats", "Cats purr. They hunt.")
    paths = ["Night", "Cats?edition=2", "Cats/compare?from=1&to=2", "Cats/compare?from=2&to=3"]
    expect paths.all(path => anonymous().get("/articles/{path}").contains(stolen))

    expect flag(root, 2).status() == 200
    power_loss()
    start([])
    for path in paths {
      reply = anonymous().get("/articles/{path}")
      expect reply.contains("[…]") and not stolen.words().any(word => reply.contains(word))
      expect reply.header("cache-control") == "private"  // so that no proxy keeps an old copy
    }

    expect credits_at("/articles/Night") == "bo:It is dark.\n\n|:[…]\n\n|bo:Owls hoot."
    expect anonymous().get("/articles/Night/authors").json_at("authors")
      == `[{"name":"bo","words":5}]`
    expect anonymous().get("/articles/Cats/history").json_at("editions.1.suppressed") == "true"
  })
}

test "suppressed words can't be published again, even by a draft from before the flag"
    with scenarios {
  with_server(() => {
    (root, bo) = spread_stolen_text()
    older = propose(bo, "Night", "It is dark.\n\nVelvet paws tread wet rooftops.")
    _ = flag(root, 2)
    disguised = propose(bo, "Roofs", "Look: VELVET paws, tread moon\u{200b}lit rooftops nightly!")
    for draft in [older, disguised] {
      expect root.get("{draft}/preview").contains("[…]")
      expect root.post("{draft}/publish", "").text_at("error") == "suppressed_words"
    }
  })
}

test "a control character, or an invisible one after an apostrophe, disguises nothing"
    with scenarios {
  copied = "Velvet paws don't tread rooftops nightly."
  disguised = each(copied.replace("tread", "tre\u{7f}ad"), copied.replace("'", "'\u{200b}"))
  with_server(() => {
    root = log_in("root")
    _ = flag(root, publish(root, root, "Cats", copied))
    expect refusal(root, "Roofs", disguised) == "suppressed_words"
  })
}

const weir = "The old weir roared beneath the willows all through that wet autumn."
const padded_weir = "The old weir roared beneath zz the willows all through that zz wet autumn."

test "a suppressed sentence can't be put together from words that were published apart"
    with scenarios {
  scattered =
    each(padded_weir, "Wet autumn.\nThe willows all through that\nThe old weir roared beneath\n")
  with_server(() => {
    (root, mal) = (log_in("root"), sign_up("mal"))
    _ = flag(root, publish(root, mal, "Weirs", weir))
    _ = publish(root, mal, "Rivers", scattered)
    for text in [weir, "The old weir roared beneath\nThe willows all through that\nWet autumn."] {
      expect root.get("{propose(mal, "Rivers", text)}/preview").text_at("passages.0.text") == "[…]"
      expect refusal(root, "Rivers", text) == "suppressed_words"
    }

    expect refusal(root, "Rivers", "{scattered} They flood.") == ""
    _ = root.delete("/contributions/1/flag")
    expect refusal(root, "Rivers", weir) == ""
  })
}

test "a passage with just one suppressed word can't be put together again" with scenarios {
  with_server(() => {
    root = log_in("root")
    _ = publish(root, root, "Smith", "Smith is a banker from Ohio.")
    _ = flag(root, publish(root, root, "Smith", "Smith is a crooked banker from Ohio."))
    _ = publish(root, root, "Ohio", "Smith is a zz crooked zz banker from Ohio.")
    expect refusal(root, "Ohio", "Smith is a crooked banker from Ohio.") == "suppressed_words"
  })
}

test "a removal that would put a suppressed sentence together is refused" with scenarios {
  with_server(() => {
    root = log_in("root")
    _ = flag(root, publish(root, root, "Weirs", weir))
    _ = publish(root, root, "Rivers", padded_weir)
    _ = flag(root, publish(root, root, "Rivers", padded_weir.replace("zz", "yy")))
    removal = queue(root)[1]
    expect root.post("{removal}/publish", "").text_at("error") == "suppressed_words"

    expect refusal(root, "Rivers", "They flood.") == ""
    expect root.get(removal).text_at("status") == "obsolete"
  })
}

test "a flag finds a sentence that was put together before it" with scenarios {
  with_server(() => {
    root = log_in("root")
    source = publish(root, root, "Weirs", weir)
    for text in [padded_weir, weir] { _ = publish(root, root, "Rivers", text) }
    expect flag(root, source).text_at("removals.0.title") == "Rivers"
    expect credits_at("/articles/Rivers") == ":[…]"
  })
}

// "Most old cats sit on the" is first published with the suppressed "the", and the removal then
// makes the same six words with the other one.
test "a word that takes a suppressed twin's place doesn't block its article" with scenarios {
  with_server(() => {
    root = log_in("root")
    _ = publish(root, root, "Cats", "On the mat.")
    _ = publish(root, root, "Cats", "On a stolen rug, or the mat.")
    _ = publish(root, root, "Cats", "On the stolen rug, or the mat.")
    _ = publish(root, root, "Cats", "Most old cats sit on the stolen rug, or the mat.")
    for contribution in [2, 3] { _ = flag(root, contribution) }
    expect root.post("{queue(root)[0]}/publish", "").status() == 201
    for text in ["Most old cats sit on the mat all day.", "", "Most old cats sit on the mat."] {
      expect refusal(root, "Cats", text) == ""
    }
  })
}

test "a copy that's published just as its source is flagged never shows" with scenarios {
  with_server(() => {
    (root, bo) = spread_stolen_text()
    draft = propose(bo, "Roofs", stolen)
    _ = simulate(only: [], () => tasks.map_index(2, i => {
      if i == 0 { flag(root, 2) } else { root.post("{draft}/publish", "") }
    }))

    expect not anonymous().get("/articles/Roofs").contains("Velvet")
  })
}

test "only an administrator flags a contribution, or lifts its flag" with scenarios {
  with_server(() => {
    (root, bo) = spread_stolen_text()
    expect set_role(root, "bo", "reviewer") == 204
    expect flag(bo, 2).status() == 403
    expect flag(root, 4).status() == 404
    _ = flag(root, 2)
    expect bo.delete("/contributions/2/flag").status() == 403
    expect root.delete("/contributions/2/flag").status() == 204
    expect root.delete("/contributions/2/flag").status() == 404
    expect credits_at("/articles/Cats") == "ann:Cats purr. |mal:{stolen} |ann:They hunt."
  })
}

test "an administrator sees where a contribution's words survive, before and after flagging it"
    with scenarios {
  with_server(() => {
    (root, bo) = spread_stolen_text()
    _ = publish(root, bo, "Cats", "Cats purr. Velvet paws tread wet rooftops nightly.")
    before = root.get("/contributions/2")
    expect before.text_at("author") == "mal" and before.json_at("flag") == "null"
    expect before.text_at("passages.0") == "{stolen} "
    expect before.json_at("articles.0.passages") == `["Velvet paws tread ","rooftops nightly."]`

    flagged = flag(root, 2)
    after = root.get("/contributions/2")
    expect after.text_at("flag.administrator") == "root"
    expect after.text_at("articles.1.passages.0") == "{stolen}\n\n"
    expect after.text_at("articles.1.removal_draft") == flagged.text_at("removals.1.draft")

    expect set_role(root, "bo", "reviewer") == 204
    expect bo.get("/contributions/2").status() == 403
  })
}
