// These tests run the real server on a simulated network, disk and clock.
import json
import tasks
import unicode
import server/access_test { Customer }
import server/request_search
import server/scenarios { Reply, TestClient, anonymous, as_user, kill, start }
import server/two_worlds
import ./scenes/client {
  PartFlag, authors_of, credits_at, flag, flag_part, list_of, log_in, propose, publish,
  publish_removal, queue, queued_titles, refusal, removals_in, set_role, sign_up, submit, text_of,
  work_of,
}
import ./scenes/samples {
  brewer, event, mill, rearranged, spread_mixed_text, spread_stolen_text, steps, stock_phrase,
  stolen, treaty, wheel,
}

const admin_settings = ["ADMIN_NAME=root", "ADMIN_PASSWORD=root password"]

pub fn with_server(scene: fn()) { scenarios.run(main, settings: admin_settings, scene) }

// Starts from the files of a data folder.
pub fn with_data(saved: [(Str, [u8])], autostart: Bool = true, scene: fn()) {
  paths = saved.map(((name, _)) => "data/{name}")
  files = List.filled_by(paths.size, at => (paths[at][..], saved[at].1))
  scenarios.run(main, autostart, admin_settings, files, scene)
}

// ## Flags on part of a contribution

test "a flag on one sentence hides, removes and refuses just that" with scenarios {
  with_server(() => {
    (root, cat) = spread_mixed_text()
    quoted = "the great wheel[4] groaned, through the long nights of the flood"
    expect removals_in(flag_part(root, PartFlag { only: [quoted] })) == ["Floods", "Mill"]
    expect credits_at("/articles/Mill") == "ann:{mill} |bob:{steps} |:[…] |bob:{event}"
    expect authors_of("Mill") == "bob:18 ann:6"
    expect text_of("Floods") == "Floods are common. […]"
    expect text_of("Towers") == "Towers are tall. {steps}" and text_of("Treaty") == treaty
    expect anonymous().get("/articles/Mill/compare?from=1").text_at("changes.1.text").trim()
      == "{steps} […] {event}"
    expect anonymous().get("/articles/Mill/history").json_at("editions.0.suppressed") == "true"

    publish_removal(root, "Mill")
    expect credits_at("/articles/Mill") == "ann:{mill} |bob:{steps} {event}"
    preview = root.get("{propose(cat, "Both", "{steps} {wheel}")}/preview")
    expect preview.text_at("passages.0.author") == "bob"
      and preview.text_at("passages.1.text") == "[…]"
    expect refusal(root, "Wheels", wheel) == "suppressed_words"
    _ = publish(root, cat, "Steps", steps)
    expect credits_at("/articles/Steps") == "bob:{steps}"
  })
}

// Returns the flag's `covered`, and then each article's.
fn covered_in(report: Reply) -> List<Text> {
  [report.json_at("flag.covered")] + List.filled_by(report.int_at("articles.size"), i => {
    "{report.text_at("articles.{i}.title")} {report.json_at("articles.{i}.covered")}"
  })
}

test "the report has a flag's lists as they were sent, and the text that it covers" with scenarios {
  with_server(() => {
    (root, _) = spread_mixed_text()
    unflagged = root.get("/contributions/2")
    expect unflagged.json_at("articles.0.covered") == "[]"

    quoted = "the great wheel[4] groaned, through the long nights of the flood"
    _ = flag_part(root, PartFlag { only: [quoted] })
    _ = flag(root, 4)
    report = root.get("/contributions/2")
    expect report.json_at("flag.only") == json.encode([quoted])
      and report.json_at("flag.except") == "null"
    (spaced, last) = (json.encode(["{wheel} "]), json.encode([wheel]))
    expect covered_in(report)
      == [spaced, "Floods {last}", "Mill {spaced}", "Towers []", "Treaty []"]
    for path in ["passages", "articles.1.passages"] {
      expect report.json_at(path) == unflagged.json_at(path)
    }

    _ = flag_part(root, PartFlag { except: [steps, stock_phrase] })
    expect root.get("/contributions/2").json_at("flag.covered")
      == json.encode(["{wheel} It ", "local history."])

    _ = flag(root, 2)
    whole = root.get("/contributions/2")
    expect whole.json_at("flag.only") == "null" and whole.json_at("flag.except") == "null"
    expect whole.json_at("flag.covered") == whole.json_at("passages")
    expect whole.json_at("articles.3.covered") == json.encode(["{stock_phrase} "])
  })
}

test "a flag follows its words through an edit that came before it" with scenarios {
  with_server(() => {
    (root, cat) = spread_mixed_text()
    _ = publish(root, cat, "Mill", rearranged)
    _ = flag_part(root, PartFlag { only: [wheel] })
    expect text_of("Mill") == "{mill} {event} […] oak […] {steps}"
    expect text_of("Mill?edition=2") == "{mill} {steps} […] {event}"
  })
}

test "an edit of the covered words is refused, and a fresh sentence in their place isn't"
    with scenarios {
  with_server(() => {
    (root, cat) = spread_mixed_text()
    _ = flag_part(root, PartFlag { only: [wheel] })
    expect refusal(root, "Mill", rearranged) == "suppressed_words"
    _ = publish(root, cat, "Mill", "{mill} {steps} {brewer} {event}")
    expect authors_of("Mill") == "bob:18 cat:7 ann:6"
  })
}

test "a quotation may be a few words, or run over sentences and other people's words"
    with scenarios {
  with_server(() => {
    (root, _) = spread_mixed_text()
    _ = flag_part(root, PartFlag { only: ["the river. I counted"] })
    expect text_of("Mill") == "{mill} […] ninety steps inside the tower. {wheel} {event}"

    _ = flag_part(root, PartFlag { only: ["of the flood"] })
    left = "Floods are common. The great wheel groaned through the long nights"
    expect text_of("Floods") == "{left} […]"
    expect authors_of("Mill") == "bob:26 ann:6"
    publish_removal(root, "Floods")
    expect text_of("Floods") == "{left}."
    expect refusal(root, "Wheels", wheel) == "suppressed_words"
  })
}

test "a stock phrase can be spared, and used again" with scenarios {
  with_server(() => {
    (root, _) = spread_mixed_text()
    expect removals_in(flag_part(root, PartFlag { except: [steps, stock_phrase] }))
      == ["Floods", "Mill"]
    expect text_of("Mill") == "{mill} {steps} […] {stock_phrase} […]"
    expect text_of("Treaty") == treaty
    expect refusal(root, "Landing", "The landing {stock_phrase} Norman history.") == ""
  })
}

test "a sentence with spared words can begin as the covered one in its place did" with scenarios {
  is_flagged_first = each(true, false)
  landing = "{mill} {steps} The landing {stock_phrase} Norman history."
  with_server(() => {
    (root, cat) = spread_mixed_text()
    if is_flagged_first { _ = flag_part(root, PartFlag { only: [wheel] }) }
    _ = publish(root, cat, "Landing", landing)
    expect removals_in(flag_part(root, PartFlag { only: [wheel] })) == ["Floods", "Mill"]
    expect text_of("Landing") == landing and authors_of("Landing") == "bob:16 ann:6 cat:3"

    // Its "The" is Bob's only because of the phrase, so it's covered if both are.
    _ = flag_part(root, PartFlag { only: [event] })
    expect text_of("Landing") == "{mill} {steps} The landing […] Norman history."
    _ = flag_part(root, PartFlag { except: [steps] })
    expect text_of("Landing") == "{mill} {steps} […] landing […] Norman history."
  })
}

test "a copy's first words are covered, if it has more of the same sentence" with scenarios {
  with_server(() => {
    (root, cat) = spread_mixed_text()
    copied = "{steps} {wheel.replace("wheel", "oak")}"
    _ = publish(root, cat, "Oak", copied)
    _ = flag_part(root, PartFlag { only: ["The great"] })
    expect text_of("Oak") == copied.replace("The great", "[…]")
    expect refusal(root, "Elm", copied.replace("oak", "elm")) == "suppressed_words"
  })
}

test "changing a flag keeps, drops and prepares removals, and undoes none" with scenarios {
  with_server(() => {
    (root, cat) = spread_mixed_text()
    whole = flag(root, 2)
    expect removals_in(whole) == ["Floods", "Mill", "Towers", "Treaty"]
    publish_removal(root, "Mill")

    narrowed = flag_part(root, PartFlag { only: [wheel] })
    expect narrowed.json_at("removals") == "[{whole.json_at("removals.0")}]"
    for i in [2, 3] {
      expect root.get("/drafts/{whole.text_at("removals.{i}.draft")}").text_at("status")
        == "obsolete"
    }

    expect text_of("Mill") == mill and text_of("Mill?edition=2") == "{mill} {steps} […] {event}"
    _ = publish(root, cat, "Mill", "{mill} {steps}")
    expect credits_at("/articles/Mill") == "ann:{mill} |bob:{steps}"

    _ = flag_part(root, PartFlag { only: [steps] })
    for _ in 0..2 {
      expect queued_titles(root) == ["Mill", "Towers"]
      expect text_of("Floods") == "Floods are common. {wheel}" and text_of("Mill") == "{mill} […]"
      expect text_of("Mill?edition=2") == "{mill} […] {wheel} {event}"
      kill()
      start([])
    }

    expect root.delete("/contributions/2/flag").status() == 204 and queue(root).is_empty()
    for path in ["Mill", "Mill?edition=2", "Towers"] { expect not text_of(path).contains("[…]") }

    _ = flag(root, 2)
    expect text_of("Mill?edition=2") == "{mill} […]"
  })
}

test "an article keeps its removal while any flag covers a word of it" with scenarios {
  with_server(() => {
    (root, _) = spread_mixed_text()
    _ = flag(root, 2)
    _ = flag_part(root, PartFlag { only: ["tall"] }, contribution: 4)
    expect removals_in(flag_part(root, PartFlag { only: [wheel] })) == ["Floods", "Mill"]
    expect queued_titles(root) == ["Floods", "Mill", "Towers"]
    _ = root.delete("/contributions/4/flag")
    expect queued_titles(root) == ["Floods", "Mill"]
  })
}

test "a flag whose lists are refused changes nothing" with scenarios {
  with_server(() => {
    (root, _) = spread_mixed_text()
    _ = flag_part(root, PartFlag { only: [wheel] })
    before = (root.get("/contributions/2").body, queue(root), text_of("Mill"))
    for lists in [
      PartFlag { only: [] },
      PartFlag { only: ["..."] },
      PartFlag { only: [steps, "The great wheel sang"] },
      PartFlag { only: ["The mill stands"] },
      PartFlag { except: ["whee"] },
      PartFlag { only: [wheel], except: [wheel] },
    ] {
      reply = flag_part(root, PartFlag { ..lists, reason: "Another." })
      expect reply.status() == 400 and reply.text_at("error") == "bad_quotation"
    }

    expect flag_part(root, PartFlag { only: [steps, "wheel sang"] }).text_at("message")
      == "Quotation 2 in `only` names none of the contribution's words: wheel sang"
    expect flag_part(root, PartFlag { only: [wheel] }, contribution: 6).status() == 404

    for lists in [
      PartFlag { only: List.filled(101, "wheel") },
      PartFlag { only: List.filled(51, "wheel"), except: List.filled(50, "tower") },
      PartFlag { only: ["wheel".pad_end(100_000)], except: ["tower".pad_end(100_001)] },
    ] {
      reply = flag_part(root, lists)
      expect reply.status() == 400 and reply.text_at("error") == "bad_request"
    }

    expect (root.get("/contributions/2").body, queue(root), text_of("Mill")) == before
    longest = List.filled(100, "wheel" + "\u{1}".repeat(1_995))
    expect flag_part(root, PartFlag { only: longest }).status() == 200
  })
}

test "a repeated passage is covered or spared in both places" with scenarios {
  walked = "We walked along the bank of the old canal."
  ghosts = "Ghosts drift along the bank of the old weir at midnight."
  with_server(() => {
    root = log_in("root")
    id = publish(root, sign_up("bob"), "Canal", "{walked} {ghosts}")
    _ = flag_part(root, PartFlag { only: [ghosts] }, id)
    expect text_of("Canal") == "We walked […] canal. […]"
    _ = flag_part(root, PartFlag { only: [ghosts], except: [walked] }, id)
    expect text_of("Canal") == "{walked} […] along the bank of the old […]"
  })
}

// ## A member's contributions

const chinese_wheel = "大水车在洪水的漫漫长夜里不停地呻吟着。"

// Publishes contributions 1 to 9, and returns the administrator.
fn publish_nine() -> TestClient {
  (root, ann, bob, cat) = (log_in("root"), sign_up("ann"), sign_up("bob"), sign_up("cat"))
  _ = publish(root, ann, "Mill", mill)
  _ = publish(root, bob, "Mill", "{mill} {steps} {wheel}")
  _ = publish(root, cat, "Floods", "Floods are common. {wheel}")
  _ = publish(root, cat, "Mill", "{mill} {wheel} {steps}")
  _ = publish(root, ann, "Mill", mill)
  _ = publish(root, bob, "Mill", "{mill} {steps} {wheel}")
  closed = "It closed in 1950,[2] and was sold."
  _ = publish(root, cat, "Mill", "The old mill stands by the river.[1] {steps} {wheel} {closed}")
  _ = publish(root, ann, "Floods", "Floods are very common here. {wheel}")
  _ = publish(root, bob, "Wheel", chinese_wheel)
  root
}

fn ids_in(list: Reply) -> List<Int> {
  List.filled_by(
    list.int_at("contributions.size"),
    i => list.int_at("contributions.{i}.contribution"),
  )
}

const bobs_first = "2 18:{steps} The great wheel groaned through"

pub fn check_nine() {
  expect work_of("ann") == ["8 2:very", "5 0:", "1 6:{mill}"]
  expect work_of("bob") == ["9 18:大水车在洪水的漫漫长夜里", "6 0:", bobs_first]
  expect work_of("cat")
    == ["7 8:It closed in 1950,[2] and was sold.", "4 0:", "3 3:Floods are common."]
  expect work_of("root") == []
}

test "an entry has just the words that were new in its edition, whatever is published later"
    with scenarios {
  with_server(() => {
    _ = publish_nine()
    check_nine()
  })
}

test "a paragraph is listed as soon as it's published" with scenarios {
  with_server(() => {
    root = log_in("root")
    _ = publish(root, sign_up("ann"), "Mill", mill)
    _ = publish(root, sign_up("bob"), "Mill", "{mill} {steps} {wheel}")
    expect work_of("ann") == ["1 6:{mill}"] and work_of("bob") == [bobs_first]
  })
}

test "a flag takes its words out of the list, until it's lifted" with scenarios {
  with_server(() => {
    root = publish_nine()
    _ = flag(root, 2)
    expect work_of("bob").last() == some("2 0:")
    expect list_of("bob").json_at("contributions.2.suppressed") == "true"
    expect work_of("cat").first() == some("7 8:It closed in 1950,[2] and was sold.")

    expect root.delete("/contributions/2/flag").status() == 204
    check_nine()
  })
}

test "spared words are listed, and a covered word breaks their run" with scenarios {
  with_server(() => {
    root = publish_nine()
    _ = flag_part(root, PartFlag { only: [steps] })
    expect work_of("bob").last() == some("2 11:{wheel}")
    _ = flag_part(root, PartFlag { only: ["groaned"] })
    expect work_of("bob").last() == some("2 17:{steps} The great wheel")
    _ = flag_part(root, PartFlag { only: ["great wheel groaned through"] })
    expect work_of("bob").last() == some("2 14:{steps} The")
    expect authors_of("Mill") == "bob:14 cat:8 ann:6"
  })
}

test "someone else's hidden words break a run too" with scenarios {
  with_server(() => {
    (root, bo) = spread_stolen_text()
    _ = flag(root, 2)
    expect work_of("bo") == ["3 5:It is dark."]
    _ = publish(root, bo, "Night", "It is dark.\n\n[…]\n\nOwls hoot.")
    expect work_of("bo") == ["4 0:", "3 5:It is dark."]
  })
}

test "a removal is listed under the administrator who flagged, and not its reviewer"
    with scenarios {
  with_server(() => {
    (root, bo) = spread_stolen_text()
    _ = set_role(root, "bo", "reviewer")
    _ = flag(root, 2)
    expect work_of("root") == []
    publish_removal(bo, "Cats")
    expect work_of("root") == ["4 0:"] and ids_in(list_of("bo")) == [3]
  })
}

test "an entry has its article's title, and all that the history gives" with scenarios {
  with_server(() => {
    _ = publish_nine()
    (list, history) = (list_of("bob"), anonymous().get("/articles/Mill/history"))
    expect list.text_at("contributions.2.title") == "Mill" and list.json_at("next") == "null"
    expect list.int_at("contributions.2.edition") == 2
      and list.text_at("contributions.2.author") == "bob"
    for field in ["edition", "contribution", "author", "published_at", "suppressed"] {
      expect list.json_at("contributions.2.{field}") == history.json_at("editions.4.{field}")
    }
  })
}

test "a member's list comes in pages, whatever the name's case, and survives a restart"
    with scenarios {
  with_server(() => {
    _ = publish_nine()
    (whole, first) = (list_of("bob"), list_of("bob", "?limit=2"))
    rest = "?limit=2&from={first.text_at("next")}"
    second = list_of("bob", rest)
    expect ids_in(first) == [9, 6] and ids_in(second) == [2] and second.json_at("next") == "null"
    expect list_of("BOB").body == whole.body

    kill()
    start([])
    expect list_of("bob").body == whole.body and list_of("bob", "?limit=2").body == first.body
    expect list_of("bob", rest).body == second.body
  })
}

test "nobody is listed for an unpublished draft, or for reviewing one" with scenarios {
  with_server(() => {
    (root, dan) = (publish_nine(), sign_up("dan"))
    _ = propose(dan, "Owls", "Owls hoot.")
    expect root.post("{propose(dan, "Bats", "Bats flit.")}/reject", `{"reason":"No."}`).status()
      == 204
    for name in ["dan", "root"] {
      expect list_of(name).body == `{"contributions":[],"next":null}`
    }

    expect list_of("zed").status() == 404 and list_of("zed").text_at("error") == "not_found"
    refused = list_of("dan", "?limit=0")
    expect refused.status() == 400 and refused.text_at("error") == "bad_request"
  })
}

test "a page is full even if each excerpt is as long as an article can be" with scenarios {
  with_server(() => {
    root = log_in("root")
    for at in 0..8 { _ = publish(root, root, "Word {at}", "{at}".repeat(200_000)) }
    list = list_of("root")
    expect ids_in(list).size == 8 and list.text_at("contributions.7.excerpt") == "0".repeat(200_000)
  })
}

test "any name has its own list, even one that begins like another" with scenarios {
  with_server(() => {
    (root, names) = (log_in("root"), ["Ann", "Anna", "Ann@example.com", "Émile Z", "50%?"])
    for name in names {
      login = json.object().put("name", name).put("password", "a long password").finish()
      member = as_user(name).with_login(anonymous().post("/join", login))
      _ = publish(root, member, "Cats", "Cats like {name}.")
    }

    for at, name in names { expect ids_in(list_of(unicode.lower(name))) == [at + 1] }
  })
}

test "pages have each contribution once, though more are published as they're read" with scenarios {
  with_server(() => {
    (root, bob) = (publish_nine(), log_in("bob"))
    drafts = ["Owls", "Bats"].map(title => propose(bob, title, "{title} fly."))
    replies = simulate(only: [], () => tasks.map_index(3, i => {
      if i < 2 { root.post("{drafts[i]}/publish", "") } else { list_of("bob", "?limit=2") }
    }))

    seen = ids_in(replies[2]) + ids_in(list_of("bob", "?from={replies[2].text_at("next")}"))
    all = ids_in(list_of("bob"))
    expect all == [11, 10, 9, 6, 2] and seen.size >= 3 and seen == all.last_items(seen.size)
  })
}

// ## Every route, and every failure

test "whatever fails, a flag is saved with all its removal drafts or not at all" with scenarios {
  with_server(() => {
    (root, _) = spread_stolen_text()
    reply = simulate(() => flag(root, 2))
    is_flagged = root.get("/contributions/2").json_at("flag") != "null"
    if reply.end is :status(200) { expect is_flagged }
    expect queue(root).size == if is_flagged { 2 } else { 0 }
    expect anonymous().get("/articles/Night").contains(stolen) == not is_flagged
  })
}

test "whatever fails, a flag's lists and its removal drafts change together" with scenarios {
  with_server(() => {
    (root, _) = spread_mixed_text()
    _ = flag_part(root, PartFlag { only: [wheel] })
    reply = simulate(() => flag_part(root, PartFlag { only: [steps] }))
    is_changed = root.get("/contributions/2").text_at("flag.only.0") == steps
    if reply.end is :status(200) { expect is_changed }
    expect queued_titles(root) == if is_changed { ["Mill", "Towers"] } else { ["Floods", "Mill"] }
    expect text_of("Mill").contains(wheel) == is_changed
      and text_of("Mill").contains(steps) != is_changed
  })
}

test "a copy that's published as two flags replace each other is hidden if the last one covers it"
    with scenarios {
  with_server(() => {
    (root, cat) = spread_mixed_text()
    draft = propose(cat, "Steps", steps)
    _ = simulate(only: [], () => tasks.map_index(3, i => match i {
      0 => flag_part(root, PartFlag { only: [steps] })
      1 => flag_part(root, PartFlag { only: [wheel] })
      else => root.post("{draft}/publish", "")
    }))

    is_covered = root.get("/contributions/2").text_at("flag.only.0") == steps
    is_published = root.get(draft).text_at("status") == "published"
    if is_published {
      expect (text_of("Steps") == "[…]") == is_covered
      expect queued_titles(root).has("Steps") == is_covered
    }

    expect queued_titles(root).has("Floods") != is_covered
  })
}

test "whatever fails, a retry publishes a draft once, and its words are recognized" with scenarios {
  with_server(() => {
    (root, ann) = (log_in("root"), sign_up("ann"))
    (draft, retrying) = (propose(ann, "Cats", stolen), root.with_header("idempotency-key", "k"))
    reply = simulate(() => retrying.post("{draft}/publish", ""))
    if reply.end is :status(201) { expect credits_at("/articles/Cats") == "ann:{stolen}" }

    expect retrying.post("{draft}/publish", "").int_at("edition") == 1
    expect publish(root, root, "Night", stolen) == 2
    expect credits_at("/articles/Night") == "ann:{stolen}"
  })
}

// The two worlds differ only in the words of a suppressed contribution.
test "no route tells a reader or a contributor what the suppressed words were" with scenarios {
  two_worlds.run(with_server, worlds => {
    (root, ann, mal) = (log_in("root"), sign_up("ann"), sign_up("mal"))
    _ = publish(root, ann, "Cats", "Cats purr. They hunt.")
    draft = worlds.secretly_either(
      owner: root,
      outsiders: [ann, mal, anonymous()],
      () => submit(mal, "Cats", 1, "Cats purr. {stolen} They hunt."),
      () => submit(mal, "Cats", 1, "Cats purr. Sleek shadows glide. They hunt."),
    )

    _ = root.post("/drafts/{draft.text_at("id")}/publish", "")
    _ = flag(root, 2)
    _ = publish(root, ann, "Cats", "Cats purr. Shadows and paws. They hunt.")
    for outsider in [ann, mal] {
      _ = outsider.post("/drafts/{draft.text_at("id")}/reject", `{"reason":"No."}`)
    }

    worlds.also_get([
      "/articles/Cats?edition=2",
      "/articles/Cats/authors?edition=2",
      "/articles/Cats/compare?from=1&to=2",
      "/articles/Cats/compare?from=2&to=3",
      "/members/mal/contributions",
      "/members/ann/contributions",
    ])
  })
}

test "no route tells a reviewer or anyone below why a contribution was flagged" with scenarios {
  two_worlds.run(with_server, worlds => {
    (root, ann, bo) = (log_in("root"), sign_up("ann"), sign_up("bo"))
    _ = set_role(root, "bo", "reviewer")
    path = "/contributions/{publish(root, ann, "Cats", stolen)}/flag"
    _ = worlds.secretly_either(
      owner: root,
      outsiders: [ann, bo, anonymous()],
      () => root.put(path, `{"reason":"From a book."}`),
      () => root.put(path, `{"reason":"It's libel."}`),
    )

    removal = queue(root)[0]
    for outsider in [ann, bo] { _ = outsider.post("{removal}/reject", `{"reason":"No."}`) }
    worlds.also_get(["/contributions/1"])
  })
}

// The quotations differ, but cover the same words.
test "nor does any route tell them a flag's quotations" with scenarios {
  two_worlds.run(with_server, worlds => {
    (root, ann, bo) = (log_in("root"), sign_up("ann"), sign_up("bo"))
    _ = set_role(root, "bo", "reviewer")
    id = publish(root, ann, "Cats", "Cats purr. {stolen}")
    _ = worlds.secretly_either(
      owner: root,
      outsiders: [ann, bo, anonymous()],
      () => flag_part(root, PartFlag { only: [stolen] }, id),
      () => flag_part(root, PartFlag { except: ["CATS, purr"] }, id),
    )

    removal = queue(root)[0]
    for outsider in [ann, bo] { _ = outsider.post("{removal}/reject", `{"reason":"No."}`) }
    worlds.also_get(["/contributions/1"])
  })
}

// Articles are for everyone, so what has to be kept apart is each contributor's drafts.
fn set_up_contributor(name: Str) -> Customer {
  (root, contributor, spare) = (log_in("root"), sign_up(name), log_in(name))
  _ = set_role(root, name, "contributor")
  dogs = publish(root, root, "Dogs of {name}", "Dogs bark.")
  _ = flag(root, dogs)
  _ = flag_part(root, PartFlag { only: ["dogs bark"], except: ["dogs"] }, dogs)
  _ = anonymous().get("/articles/Dogs%20of%20{name}/compare?from=1")
  _ = root.post("{propose(contributor, "Owls", "{name} likes owls.")}/reject", `{"reason":"No."}`)
  _ = propose(contributor, "Bats", "{name} likes bats.")
  _ = anonymous().get("/members/root/contributions")
  Customer {
    people: [contributor],
    staff: [root],
    staff_only: [
      "/members/:name/drafts",
      "/members/:name/role",
      "/review-queue",
      "/drafts/:id/preview",
      "/drafts/:id/publish",
      "/drafts/:id/reject",
      "/contributions/*",
    ],
    leavers: [(spare, spare.new_request("POST", "/logout", ""))],
  }
}

test "each route keeps contributors' drafts apart, and refuses those without its role"
    with scenarios {
  set_time_limit(5m)
  access_test.run(with_server, set_up_contributor, [
    :shared("/articles/*"),
    :shared("/members/:name/contributions"),
  ])
}

fn set_up_administrator(name: Str) -> Customer {
  contributor = set_up_contributor(name)
  Customer { people: contributor.staff + contributor.people }
}

test "no sequence of requests breaks a rule" (seed: request_search.Seed) with scenarios {
  request_search.run(with_server, seed, set_up_administrator)
}
