// Submitting drafts, and who may see or delete them.
import server/scenarios { anonymous, kill, start, stored_rows }
import ../main { with_server }
import ./client { flag, log_in, propose, publish, set_role, sign_up, submit }
import ./samples { stolen }

test "a draft is saved once for each idempotency key, and survives a crash" with scenarios {
  with_server(() => {
    ann = sign_up("ann").with_header("idempotency-key", "k")
    id = submit(ann, "Cats", 0, "Cats purr.").text_at("id")
    kill()
    start([])
    expect submit(ann, "Cats", 0, "Cats purr.").text_at("id") == id
  })
}

test "a draft needs a member, a title and a text that isn't too long" with scenarios {
  with_server(() => {
    ann = sign_up("ann")
    expect submit(anonymous(), "Cats", 0, "Cats purr.").status() == 401
    expect submit(ann, " ", 0, "Cats purr.").status() == 400
    expect submit(ann, "Cats", -1, "Cats purr.").status() == 400
    expect submit(ann, "Cats", 0, "a".repeat(200_001)).status() == 400
    expect submit(ann, "Cats", 0, "a".repeat(200_000)).status() == 201
    expect submit(ann, "Cats", 0, "a ".repeat(40_001)).text_at("error") == "too_many_words"
  })
}

test "a draft is private to its author and the reviewers" with scenarios {
  with_server(() => {
    (root, ann, bo) = (log_in("root"), sign_up("ann"), sign_up("bo"))
    path = "/drafts/{submit(ann, "Cats", 0, "Cats purr.").text_at("id")}"
    expect ann.get(path).text_at("text") == "Cats purr."
    expect ann.get("/drafts").text_at("drafts.0.title") == "Cats"
    expect bo.get(path).status() == 404 and bo.get("/drafts").int_at("drafts.size") == 0

    expect set_role(root, "bo", "reviewer") == 204
    expect bo.get(path).text_at("author") == "ann"
  })
}

test "only its author can withdraw a draft" with scenarios {
  with_server(() => {
    ann = sign_up("ann")
    path = "/drafts/{submit(ann, "Cats", 0, "Cats purr.").text_at("id")}"
    expect log_in("root").delete(path).status() == 404
    expect ann.delete(path).status() == 204
    expect ann.get(path).status() == 404
  })
}

test "an administrator can free the memory that a stranger's drafts take" with scenarios {
  with_server(() => {
    (root, mal) = (log_in("root"), sign_up("mal"))
    _ = root.post("{propose(mal, "Spam", "Buy now.")}/reject", `{"reason":"Spam."}`)
    _ = propose(mal, "Spam", "Buy now.")
    expect root.delete("/members/mal/drafts").status() == 204
    expect stored_rows("drafts").is_empty()
  })
}

test "all the text that a member has stored unreviewed can be deleted, and nothing else goes"
    with scenarios {
  (role, rejected) = (each("contributor", "administrator"), each(0..3))
  with_server(() => {
    (root, ann, mal) = (log_in("root"), sign_up("ann"), sign_up("mal"))
    _ = set_role(root, "mal", role)
    _ = set_role(root, "ann", "reviewer")

    // An administrator's flag gives him a removal draft, which has to stay.
    _ = flag(if role == "administrator" { mal } else { root }, publish(root, mal, "Cats", stolen))
    _ = propose(ann, "Dogs", "Dogs bark.")
    others = stored_rows("drafts")
    for at in 0..2 {
      spam = propose(mal, "Spam", "Buy now.")
      if at < rejected { _ = root.post("{spam}/reject", `{"reason":"Spam."}`) }
    }

    _ = root.delete("/members/mal/drafts")
    expect stored_rows("drafts") == others
    expect ann.delete("/members/mal/drafts").status() == 403
    expect root.delete("/members/nobody/drafts").status() == 404
  })
}
