// Flags on part of a contribution.
import json
import server/scenarios { Reply, anonymous, kill, start }
import ../main { with_server }
import ./client {
  PartFlag, authors_of, credits_at, flag, flag_part, log_in, propose, publish, publish_removal,
  queue, queued_titles, refusal, removals_in, sign_up, text_of,
}
import ./samples {
  brewer, event, mill, rearranged, spread_mixed_text, steps, stock_phrase, treaty, wheel,
}

test "a flag on one sentence hides, removes and refuses just that" with scenarios {
  with_server(() => {
    (root, cat) = spread_mixed_text()
    quoted = "the great wheel[4] groaned, through the long nights of the flood"
    expect removals_in(flag_part(root, PartFlag { only: [quoted] })) == ["Floods", "Mill"]
    expect credits_at("/articles/Mill") == "ann:{mill} |bob:{steps} |:[…] |bob:{event}"
    expect authors_of("Mill") == "bob:18 ann:6"
    expect text_of("Floods") == "Floods are common. […]"
    expect text_of("Towers") == "Towers are tall. {steps}" and text_of("Treaty") == treaty
    expect anonymous().get("/articles/Mill/compare?from=1").text_at("changes.1.text").trim()
      == "{steps} […] {event}"
    expect anonymous().get("/articles/Mill/history").json_at("editions.0.suppressed") == "true"

    publish_removal(root, "Mill")
    expect credits_at("/articles/Mill") == "ann:{mill} |bob:{steps} {event}"
    preview = root.get("{propose(cat, "Both", "{steps} {wheel}")}/preview")
    expect preview.text_at("passages.0.author") == "bob"
      and preview.text_at("passages.1.text") == "[…]"
    expect refusal(root, "Wheels", wheel) == "suppressed_words"
    _ = publish(root, cat, "Steps", steps)
    expect credits_at("/articles/Steps") == "bob:{steps}"
  })
}

// Returns the flag's `covered`, and then each article's.
fn covered_in(report: Reply) -> List<Text> {
  [report.json_at("flag.covered")] + List.filled_by(report.int_at("articles.size"), i => {
    "{report.text_at("articles.{i}.title")} {report.json_at("articles.{i}.covered")}"
  })
}

test "the report has a flag's lists as they were sent, and the text that it covers" with scenarios {
  with_server(() => {
    (root, _) = spread_mixed_text()
    unflagged = root.get("/contributions/2")
    expect unflagged.json_at("articles.0.covered") == "[]"

    quoted = "the great wheel[4] groaned, through the long nights of the flood"
    _ = flag_part(root, PartFlag { only: [quoted] })
    _ = flag(root, 4)
    report = root.get("/contributions/2")
    expect report.json_at("flag.only") == json.encode([quoted])
      and report.json_at("flag.except") == "null"
    (spaced, last) = (json.encode(["{wheel} "]), json.encode([wheel]))
    expect covered_in(report)
      == [spaced, "Floods {last}", "Mill {spaced}", "Towers []", "Treaty []"]
    for path in ["passages", "articles.1.passages"] {
      expect report.json_at(path) == unflagged.json_at(path)
    }

    _ = flag_part(root, PartFlag { except: [steps, stock_phrase] })
    expect root.get("/contributions/2").json_at("flag.covered")
      == json.encode(["{wheel} It ", "local history."])

    _ = flag(root, 2)
    whole = root.get("/contributions/2")
    expect whole.json_at("flag.only") == "null" and whole.json_at("flag.except") == "null"
    expect whole.json_at("flag.covered") == whole.json_at("passages")
    expect whole.json_at("articles.3.covered") == json.encode(["{stock_phrase} "])
  })
}

test "a flag follows its words through an edit that came before it" with scenarios {
  with_server(() => {
    (root, cat) = spread_mixed_text()
    _ = publish(root, cat, "Mill", rearranged)
    _ = flag_part(root, PartFlag { only: [wheel] })
    expect text_of("Mill") == "{mill} {event} […] oak […] {steps}"
    expect text_of("Mill?edition=2") == "{mill} {steps} […] {event}"
  })
}

test "an edit of the covered words is refused, and a fresh sentence in their place isn't"
    with scenarios {
  with_server(() => {
    (root, cat) = spread_mixed_text()
    _ = flag_part(root, PartFlag { only: [wheel] })
    expect refusal(root, "Mill", rearranged) == "suppressed_words"
    _ = publish(root, cat, "Mill", "{mill} {steps} {brewer} {event}")
    expect authors_of("Mill") == "bob:18 cat:7 ann:6"
  })
}

test "a quotation may be a few words, or run over sentences and other people's words"
    with scenarios {
  with_server(() => {
    (root, _) = spread_mixed_text()
    _ = flag_part(root, PartFlag { only: ["the river. I counted"] })
    expect text_of("Mill") == "{mill} […] ninety steps inside the tower. {wheel} {event}"

    _ = flag_part(root, PartFlag { only: ["of the flood"] })
    left = "Floods are common. The great wheel groaned through the long nights"
    expect text_of("Floods") == "{left} […]"
    expect authors_of("Mill") == "bob:26 ann:6"
    publish_removal(root, "Floods")
    expect text_of("Floods") == "{left}."
    expect refusal(root, "Wheels", wheel) == "suppressed_words"
  })
}

test "a stock phrase can be spared, and used again" with scenarios {
  with_server(() => {
    (root, _) = spread_mixed_text()
    expect removals_in(flag_part(root, PartFlag { except: [steps, stock_phrase] }))
      == ["Floods", "Mill"]
    expect text_of("Mill") == "{mill} {steps} […] {stock_phrase} […]"
    expect text_of("Treaty") == treaty
    expect refusal(root, "Landing", "The landing {stock_phrase} Norman history.") == ""
  })
}

test "a sentence with spared words can begin as the covered one in its place did" with scenarios {
  is_flagged_first = each(true, false)
  landing = "{mill} {steps} The landing {stock_phrase} Norman history."
  with_server(() => {
    (root, cat) = spread_mixed_text()
    if is_flagged_first { _ = flag_part(root, PartFlag { only: [wheel] }) }
    _ = publish(root, cat, "Landing", landing)
    expect removals_in(flag_part(root, PartFlag { only: [wheel] })) == ["Floods", "Mill"]
    expect text_of("Landing") == landing and authors_of("Landing") == "bob:16 ann:6 cat:3"

    // Its "The" is Bob's only because of the phrase, so it's covered if both are.
    _ = flag_part(root, PartFlag { only: [event] })
    expect text_of("Landing") == "{mill} {steps} The landing […] Norman history."
    _ = flag_part(root, PartFlag { except: [steps] })
    expect text_of("Landing") == "{mill} {steps} […] landing […] Norman history."
  })
}

test "a copy's first words are covered, if it has more of the same sentence" with scenarios {
  with_server(() => {
    (root, cat) = spread_mixed_text()
    copied = "{steps} {wheel.replace("wheel", "oak")}"
    _ = publish(root, cat, "Oak", copied)
    _ = flag_part(root, PartFlag { only: ["The great"] })
    expect text_of("Oak") == copied.replace("The great", "[…]")
    expect refusal(root, "Elm", copied.replace("oak", "elm")) == "suppressed_words"
  })
}

test "changing a flag keeps, drops and prepares removals, and undoes none" with scenarios {
  with_server(() => {
    (root, cat) = spread_mixed_text()
    whole = flag(root, 2)
    expect removals_in(whole) == ["Floods", "Mill", "Towers", "Treaty"]
    publish_removal(root, "Mill")

    narrowed = flag_part(root, PartFlag { only: [wheel] })
    expect narrowed.json_at("removals") == "[{whole.json_at("removals.0")}]"
    for i in [2, 3] {
      expect root.get("/drafts/{whole.text_at("removals.{i}.draft")}").text_at("status")
        == "obsolete"
    }

    expect text_of("Mill") == mill and text_of("Mill?edition=2") == "{mill} {steps} […] {event}"
    _ = publish(root, cat, "Mill", "{mill} {steps}")
    expect credits_at("/articles/Mill") == "ann:{mill} |bob:{steps}"

    _ = flag_part(root, PartFlag { only: [steps] })
    for _ in 0..2 {
      expect queued_titles(root) == ["Mill", "Towers"]
      expect text_of("Floods") == "Floods are common. {wheel}" and text_of("Mill") == "{mill} […]"
      expect text_of("Mill?edition=2") == "{mill} […] {wheel} {event}"
      kill()
      start([])
    }

    expect root.delete("/contributions/2/flag").status() == 204 and queue(root).is_empty()
    for path in ["Mill", "Mill?edition=2", "Towers"] { expect not text_of(path).contains("[…]") }

    _ = flag(root, 2)
    expect text_of("Mill?edition=2") == "{mill} […]"
  })
}

test "an article keeps its removal while any flag covers a word of it" with scenarios {
  with_server(() => {
    (root, _) = spread_mixed_text()
    _ = flag(root, 2)
    _ = flag_part(root, PartFlag { only: ["tall"] }, contribution: 4)
    expect removals_in(flag_part(root, PartFlag { only: [wheel] })) == ["Floods", "Mill"]
    expect queued_titles(root) == ["Floods", "Mill", "Towers"]
    _ = root.delete("/contributions/4/flag")
    expect queued_titles(root) == ["Floods", "Mill"]
  })
}

test "a flag whose lists are refused changes nothing" with scenarios {
  with_server(() => {
    (root, _) = spread_mixed_text()
    _ = flag_part(root, PartFlag { only: [wheel] })
    before = (root.get("/contributions/2").body, queue(root), text_of("Mill"))
    for lists in [
      PartFlag { only: [] },
      PartFlag { only: ["..."] },
      PartFlag { only: [steps, "The great wheel sang"] },
      PartFlag { only: ["The mill stands"] },
      PartFlag { except: ["whee"] },
      PartFlag { only: [wheel], except: [wheel] },
    ] {
      reply = flag_part(root, PartFlag { ..lists, reason: "Another." })
      expect reply.status() == 400 and reply.text_at("error") == "bad_quotation"
    }

    expect flag_part(root, PartFlag { only: [steps, "wheel sang"] }).text_at("message")
      == "Quotation 2 in `only` names none of the contribution's words: wheel sang"
    expect flag_part(root, PartFlag { only: [wheel] }, contribution: 6).status() == 404

    for lists in [
      PartFlag { only: List.filled(101, "wheel") },
      PartFlag { only: List.filled(51, "wheel"), except: List.filled(50, "tower") },
      PartFlag { only: ["wheel".pad_end(100_000)], except: ["tower".pad_end(100_001)] },
    ] {
      reply = flag_part(root, lists)
      expect reply.status() == 400 and reply.text_at("error") == "bad_request"
    }

    expect (root.get("/contributions/2").body, queue(root), text_of("Mill")) == before
    longest = List.filled(100, "wheel" + "\u{1}".repeat(1_995))
    expect flag_part(root, PartFlag { only: longest }).status() == 200
  })
}

test "a repeated passage is covered or spared in both places" with scenarios {
  walked = "We walked along the bank of the old canal."
  ghosts = "Ghosts drift along the bank of the old weir at midnight."
  with_server(() => {
    root = log_in("root")
    id = publish(root, sign_up("bob"), "Canal", "{walked} {ghosts}")
    _ = flag_part(root, PartFlag { only: [ghosts] }, id)
    expect text_of("Canal") == "We walked […] canal. […]"
    _ = flag_part(root, PartFlag { only: [ghosts], except: [walked] }, id)
    expect text_of("Canal") == "{walked} […] along the bank of the old […]"
  })
}
