// The list of a member's contributions.
import json
import tasks
import unicode
import server/scenarios { Reply, TestClient, anonymous, as_user, kill, start }
import ../main { with_server }
import ./client {
  PartFlag, authors_of, flag, flag_part, list_of, log_in, propose, publish, publish_removal,
  set_role, sign_up, work_of,
}
import ./samples { mill, spread_stolen_text, steps, wheel }

const chinese_wheel = "大水车在洪水的漫漫长夜里不停地呻吟着。"

// Publishes contributions 1 to 9, and returns the administrator.
fn publish_nine() -> TestClient {
  (root, ann, bob, cat) = (log_in("root"), sign_up("ann"), sign_up("bob"), sign_up("cat"))
  _ = publish(root, ann, "Mill", mill)
  _ = publish(root, bob, "Mill", "{mill} {steps} {wheel}")
  _ = publish(root, cat, "Floods", "Floods are common. {wheel}")
  _ = publish(root, cat, "Mill", "{mill} {wheel} {steps}")
  _ = publish(root, ann, "Mill", mill)
  _ = publish(root, bob, "Mill", "{mill} {steps} {wheel}")
  closed = "It closed in 1950,[2] and was sold."
  _ = publish(root, cat, "Mill", "The old mill stands by the river.[1] {steps} {wheel} {closed}")
  _ = publish(root, ann, "Floods", "Floods are very common here. {wheel}")
  _ = publish(root, bob, "Wheel", chinese_wheel)
  root
}

fn ids_in(list: Reply) -> List<Int> {
  List.filled_by(
    list.int_at("contributions.size"),
    i => list.int_at("contributions.{i}.contribution"),
  )
}

const bobs_first = "2 18:{steps} The great wheel groaned through"

pub fn check_nine() {
  expect work_of("ann") == ["8 2:very", "5 0:", "1 6:{mill}"]
  expect work_of("bob") == ["9 18:大水车在洪水的漫漫长夜里", "6 0:", bobs_first]
  expect work_of("cat")
    == ["7 8:It closed in 1950,[2] and was sold.", "4 0:", "3 3:Floods are common."]
  expect work_of("root") == []
}

test "an entry has just the words that were new in its edition, whatever is published later"
    with scenarios {
  with_server(() => {
    _ = publish_nine()
    check_nine()
  })
}

test "a paragraph is listed as soon as it's published" with scenarios {
  with_server(() => {
    root = log_in("root")
    _ = publish(root, sign_up("ann"), "Mill", mill)
    _ = publish(root, sign_up("bob"), "Mill", "{mill} {steps} {wheel}")
    expect work_of("ann") == ["1 6:{mill}"] and work_of("bob") == [bobs_first]
  })
}

test "a flag takes its words out of the list, until it's lifted" with scenarios {
  with_server(() => {
    root = publish_nine()
    _ = flag(root, 2)
    expect work_of("bob").last() == some("2 0:")
    expect list_of("bob").json_at("contributions.2.suppressed") == "true"
    expect work_of("cat").first() == some("7 8:It closed in 1950,[2] and was sold.")

    expect root.delete("/contributions/2/flag").status() == 204
    check_nine()
  })
}

test "spared words are listed, and a covered word breaks their run" with scenarios {
  with_server(() => {
    root = publish_nine()
    _ = flag_part(root, PartFlag { only: [steps] })
    expect work_of("bob").last() == some("2 11:{wheel}")
    _ = flag_part(root, PartFlag { only: ["groaned"] })
    expect work_of("bob").last() == some("2 17:{steps} The great wheel")
    _ = flag_part(root, PartFlag { only: ["great wheel groaned through"] })
    expect work_of("bob").last() == some("2 14:{steps} The")
    expect authors_of("Mill") == "bob:14 cat:8 ann:6"
  })
}

test "someone else's hidden words break an excerpt's run" with scenarios {
  with_server(() => {
    (root, bo) = spread_stolen_text()
    _ = flag(root, 2)
    expect work_of("bo") == ["3 5:It is dark."]
    _ = publish(root, bo, "Night", "It is dark.\n\n[…]\n\nOwls hoot.")
    expect work_of("bo") == ["4 0:", "3 5:It is dark."]
  })
}

test "a removal is listed under the administrator who flagged, and not its reviewer"
    with scenarios {
  with_server(() => {
    (root, bo) = spread_stolen_text()
    _ = set_role(root, "bo", "reviewer")
    _ = flag(root, 2)
    expect work_of("root") == []
    publish_removal(bo, "Cats")
    expect work_of("root") == ["4 0:"] and ids_in(list_of("bo")) == [3]
  })
}

test "an entry has its article's title, and all that the history gives" with scenarios {
  with_server(() => {
    _ = publish_nine()
    (list, history) = (list_of("bob"), anonymous().get("/articles/Mill/history"))
    expect list.text_at("contributions.2.title") == "Mill" and list.json_at("next") == "null"
    expect list.int_at("contributions.2.edition") == 2
      and list.text_at("contributions.2.author") == "bob"
    for field in ["edition", "contribution", "author", "published_at", "suppressed"] {
      expect list.json_at("contributions.2.{field}") == history.json_at("editions.4.{field}")
    }
  })
}

test "a member's list comes in pages, whatever the name's case, and survives a restart"
    with scenarios {
  with_server(() => {
    _ = publish_nine()
    (whole, first) = (list_of("bob"), list_of("bob", "?limit=2"))
    rest = "?limit=2&from={first.text_at("next")}"
    second = list_of("bob", rest)
    expect ids_in(first) == [9, 6] and ids_in(second) == [2] and second.json_at("next") == "null"
    expect list_of("BOB").body == whole.body

    kill()
    start([])
    expect list_of("bob").body == whole.body and list_of("bob", "?limit=2").body == first.body
    expect list_of("bob", rest).body == second.body
  })
}

test "nobody is listed for an unpublished draft, or for reviewing one" with scenarios {
  with_server(() => {
    (root, dan) = (publish_nine(), sign_up("dan"))
    _ = propose(dan, "Owls", "Owls hoot.")
    expect root.post("{propose(dan, "Bats", "Bats flit.")}/reject", `{"reason":"No."}`).status()
      == 204
    for name in ["dan", "root"] {
      expect list_of(name).body == `{"contributions":[],"next":null}`
    }

    expect list_of("zed").status() == 404 and list_of("zed").text_at("error") == "not_found"
    refused = list_of("dan", "?limit=0")
    expect refused.status() == 400 and refused.text_at("error") == "bad_request"
  })
}

test "a page is full even if each excerpt is as long as an article can be" with scenarios {
  with_server(() => {
    root = log_in("root")
    for at in 0..8 { _ = publish(root, root, "Word {at}", "{at}".repeat(200_000)) }
    list = list_of("root")
    expect ids_in(list).size == 8 and list.text_at("contributions.7.excerpt") == "0".repeat(200_000)
  })
}

test "any name has its own list, even one that begins like another" with scenarios {
  with_server(() => {
    (root, names) = (log_in("root"), ["Ann", "Anna", "Ann@example.com", "Émile Z", "50%?"])
    for name in names {
      login = json.object().put("name", name).put("password", "a long password").finish()
      member = as_user(name).with_login(anonymous().post("/join", login))
      _ = publish(root, member, "Cats", "Cats like {name}.")
    }

    for at, name in names { expect ids_in(list_of(unicode.lower(name))) == [at + 1] }
  })
}

test "pages have each contribution once, though more are published as they're read" with scenarios {
  with_server(() => {
    (root, bob) = (publish_nine(), log_in("bob"))
    drafts = ["Owls", "Bats"].map(title => propose(bob, title, "{title} fly."))
    replies = simulate(only: [], () => tasks.map_index(3, i => {
      if i < 2 { root.post("{drafts[i]}/publish", "") } else { list_of("bob", "?limit=2") }
    }))

    seen = ids_in(replies[2]) + ids_in(list_of("bob", "?from={replies[2].text_at("next")}"))
    all = ids_in(list_of("bob"))
    expect all == [11, 10, 9, 6, 2] and seen.size >= 3 and seen == all.last_items(seen.size)
  })
}
