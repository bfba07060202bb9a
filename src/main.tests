// These tests run the real server on a simulated network, disk and clock.
import json
import server/scenarios { Reply, TestClient, anonymous, as_user, kill, start }

fn with_server(scene: fn()) { scenarios.run(main, scene) }

fn sign_up(name: Str) -> TestClient {
  as_user(name).with_login(anonymous().post("/join", "name={name}&password={name}+password", :form))
}

fn submit(author: TestClient, title: Str, base: Int, text: Str) -> Reply {
  author.post(
    "/drafts",
    json.object().put("title", title).put("base", base).put("text", text).finish(),
  )
}

// ## Drafts

test "a draft is saved once for each idempotency key, and survives a crash" with scenarios {
  with_server(() => {
    ann = sign_up("ann").with_header("idempotency-key", "k")
    id = submit(ann, "Cats", 0, "Cats purr.").text_at("id")
    kill()
    start([])
    expect submit(ann, "Cats", 0, "Cats purr.").text_at("id") == id
  })
}

test "a draft needs a member, a title and a text that isn't too long" with scenarios {
  with_server(() => {
    ann = sign_up("ann")
    expect submit(anonymous(), "Cats", 0, "Cats purr.").status() == 401
    expect submit(ann, " ", 0, "Cats purr.").status() == 400
    expect submit(ann, "Cats", -1, "Cats purr.").status() == 400
    expect submit(ann, "Cats", 0, "a".repeat(200_001)).status() == 400
    expect submit(ann, "Cats", 0, "a".repeat(200_000)).status() == 201
  })
}
