// A scene runs the real server on a simulated network, disk and clock. These are about the server
// as a whole, and scenes/ has a file for each other subject.
import tasks
import server/access_test { Customer }
import server/request_search
import server/scenarios { anonymous }
import server/two_worlds
import ./scenes/client {
  PartFlag, credits_at, flag, flag_part, log_in, propose, publish, queue, queued_titles, set_role,
  sign_up, submit, text_of,
}
import ./scenes/samples { spread_mixed_text, spread_stolen_text, steps, stolen, wheel }

const admin_settings = ["ADMIN_NAME=root", "ADMIN_PASSWORD=root password"]

pub fn with_server(scene: fn()) { scenarios.run(main, settings: admin_settings, scene) }

// Starts from the files of a data folder.
pub fn with_data(saved: [(Str, [u8])], autostart: Bool = true, scene: fn()) {
  paths = saved.map(((name, _)) => "data/{name}")
  files = List.filled_by(paths.size, at => (paths[at][..], saved[at].1))
  scenarios.run(main, autostart, admin_settings, files, scene)
}

// ## Failures and races

test "whatever fails, a flag is saved with all its removal drafts or not at all" with scenarios {
  with_server(() => {
    (root, _) = spread_stolen_text()
    reply = simulate(() => flag(root, 2))
    is_flagged = root.get("/contributions/2").json_at("flag") != "null"
    if reply.end is :status(200) { expect is_flagged }
    expect queue(root).size == if is_flagged { 2 } else { 0 }
    expect anonymous().get("/articles/Night").contains(stolen) == not is_flagged
  })
}

test "whatever fails, a flag's lists and its removal drafts change together" with scenarios {
  with_server(() => {
    (root, _) = spread_mixed_text()
    _ = flag_part(root, PartFlag { only: [wheel] })
    reply = simulate(() => flag_part(root, PartFlag { only: [steps] }))
    is_changed = root.get("/contributions/2").text_at("flag.only.0") == steps
    if reply.end is :status(200) { expect is_changed }
    expect queued_titles(root) == if is_changed { ["Mill", "Towers"] } else { ["Floods", "Mill"] }
    expect text_of("Mill").contains(wheel) == is_changed
      and text_of("Mill").contains(steps) != is_changed
  })
}

test "a copy that's published as two flags replace each other is hidden if the last one covers it"
    with scenarios {
  with_server(() => {
    (root, cat) = spread_mixed_text()
    draft = propose(cat, "Steps", steps)
    _ = simulate(only: [], () => tasks.map_index(3, i => match i {
      0 => flag_part(root, PartFlag { only: [steps] })
      1 => flag_part(root, PartFlag { only: [wheel] })
      else => root.post("{draft}/publish", "")
    }))

    is_covered = root.get("/contributions/2").text_at("flag.only.0") == steps
    is_published = root.get(draft).text_at("status") == "published"
    if is_published {
      expect (text_of("Steps") == "[…]") == is_covered
      expect queued_titles(root).has("Steps") == is_covered
    }

    expect queued_titles(root).has("Floods") != is_covered
  })
}

test "whatever fails, a retry publishes a draft once, and its words are recognized" with scenarios {
  with_server(() => {
    (root, ann) = (log_in("root"), sign_up("ann"))
    (draft, retrying) = (propose(ann, "Cats", stolen), root.with_header("idempotency-key", "k"))
    reply = simulate(() => retrying.post("{draft}/publish", ""))
    if reply.end is :status(201) { expect credits_at("/articles/Cats") == "ann:{stolen}" }

    expect retrying.post("{draft}/publish", "").int_at("edition") == 1
    expect publish(root, root, "Night", stolen) == 2
    expect credits_at("/articles/Night") == "ann:{stolen}"
  })
}

// ## Every route

// The two worlds differ only in the words of a suppressed contribution.
test "no route tells a reader or a contributor what the suppressed words were" with scenarios {
  two_worlds.run(with_server, worlds => {
    (root, ann, mal) = (log_in("root"), sign_up("ann"), sign_up("mal"))
    _ = publish(root, ann, "Cats", "Cats purr. They hunt.")
    draft = worlds.secretly_either(
      owner: root,
      outsiders: [ann, mal, anonymous()],
      () => submit(mal, "Cats", 1, "Cats purr. {stolen} They hunt."),
      () => submit(mal, "Cats", 1, "Cats purr. Sleek shadows glide. They hunt."),
    )

    _ = root.post("/drafts/{draft.text_at("id")}/publish", "")
    _ = flag(root, 2)
    _ = publish(root, ann, "Cats", "Cats purr. Shadows and paws. They hunt.")
    for outsider in [ann, mal] {
      _ = outsider.post("/drafts/{draft.text_at("id")}/reject", `{"reason":"No."}`)
    }

    worlds.also_get([
      "/articles/Cats?edition=2",
      "/articles/Cats/authors?edition=2",
      "/articles/Cats/compare?from=1&to=2",
      "/articles/Cats/compare?from=2&to=3",
      "/members/mal/contributions",
      "/members/ann/contributions",
    ])
  })
}

test "no route tells a reviewer or anyone below why a contribution was flagged" with scenarios {
  two_worlds.run(with_server, worlds => {
    (root, ann, bo) = (log_in("root"), sign_up("ann"), sign_up("bo"))
    _ = set_role(root, "bo", "reviewer")
    path = "/contributions/{publish(root, ann, "Cats", stolen)}/flag"
    _ = worlds.secretly_either(
      owner: root,
      outsiders: [ann, bo, anonymous()],
      () => root.put(path, `{"reason":"From a book."}`),
      () => root.put(path, `{"reason":"It's libel."}`),
    )

    removal = queue(root)[0]
    for outsider in [ann, bo] { _ = outsider.post("{removal}/reject", `{"reason":"No."}`) }
    worlds.also_get(["/contributions/1"])
  })
}

// The quotations differ, but cover the same words.
test "no route tells a reviewer or anyone below a flag's quotations" with scenarios {
  two_worlds.run(with_server, worlds => {
    (root, ann, bo) = (log_in("root"), sign_up("ann"), sign_up("bo"))
    _ = set_role(root, "bo", "reviewer")
    id = publish(root, ann, "Cats", "Cats purr. {stolen}")
    _ = worlds.secretly_either(
      owner: root,
      outsiders: [ann, bo, anonymous()],
      () => flag_part(root, PartFlag { only: [stolen] }, id),
      () => flag_part(root, PartFlag { except: ["CATS, purr"] }, id),
    )

    removal = queue(root)[0]
    for outsider in [ann, bo] { _ = outsider.post("{removal}/reject", `{"reason":"No."}`) }
    worlds.also_get(["/contributions/1"])
  })
}

// Articles are for everyone, so what has to be kept apart is each contributor's drafts.
fn set_up_contributor(name: Str) -> Customer {
  (root, contributor, spare) = (log_in("root"), sign_up(name), log_in(name))
  _ = set_role(root, name, "contributor")
  dogs = publish(root, root, "Dogs of {name}", "Dogs bark.")
  _ = flag(root, dogs)
  _ = flag_part(root, PartFlag { only: ["dogs bark"], except: ["dogs"] }, dogs)
  _ = anonymous().get("/articles/Dogs%20of%20{name}/compare?from=1")
  _ = root.post("{propose(contributor, "Owls", "{name} likes owls.")}/reject", `{"reason":"No."}`)
  _ = propose(contributor, "Bats", "{name} likes bats.")
  _ = anonymous().get("/members/root/contributions")
  Customer {
    people: [contributor],
    staff: [root],
    staff_only: [
      "/members/:name/drafts",
      "/members/:name/role",
      "/review-queue",
      "/drafts/:id/preview",
      "/drafts/:id/publish",
      "/drafts/:id/reject",
      "/contributions/*",
    ],
    leavers: [(spare, spare.new_request("POST", "/logout", ""))],
  }
}

test "each route keeps contributors' drafts apart, and refuses those without its role"
    with scenarios {
  set_time_limit(5m)
  access_test.run(with_server, set_up_contributor, [
    :shared("/articles/*"),
    :shared("/members/:name/contributions"),
  ])
}

fn set_up_administrator(name: Str) -> Customer {
  contributor = set_up_contributor(name)
  Customer { people: contributor.staff + contributor.people }
}

test "no sequence of requests breaks a rule" (seed: request_search.Seed) with scenarios {
  request_search.run(with_server, seed, set_up_administrator)
}
