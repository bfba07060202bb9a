// Drafts that were written while words were hidden.
import random
import tasks
import server/scenarios { TestClient, kill, start }
import ../main { with_server }
import ./client {
  PartFlag, authors_of, flag, flag_part, lift_flag, log_in, propose, publish, sign_up, text_of,
}
import ./samples { edit_mill, mill, stolen, wheel }

const old_mill = "The old mill stands by the river."

test "a draft can't delete words that were hidden from it, once they can be seen" with scenarios {
  (is_narrowed, restarts) = (each(true, false), each(true, false))
  with_server(() => {
    root = edit_mill(mill, "{mill} {wheel}")
    _ = flag(root, 2)
    draft = propose(sign_up("cat"), "Mill", "{old_mill} […]")
    if is_narrowed {
      _ = flag_part(root, PartFlag { only: ["of the flood"] })
    } else {
      lift_flag(root, 2)
    }

    if restarts {
      kill()
      start([])
    }

    reply = root.post("{draft}/publish", "")
    expect reply.status() == 409 and reply.text_at("error") == "stale_base"
    if is_narrowed { lift_flag(root, 2) }
    expect text_of("Mill") == "{mill} {wheel}"
  })
}

test "a draft can delete words that are still hidden, or hidden again" with scenarios {
  is_flagged_again = each(true, false)
  with_server(() => {
    root = edit_mill(mill, "{mill} {wheel}")
    _ = flag(root, 2)
    draft = propose(sign_up("cat"), "Mill", "{old_mill} […]")
    if is_flagged_again {
      lift_flag(root, 2)
      _ = flag(root, 2)
    }

    expect root.post("{draft}/publish", "").status() == 201
  })
}

test "once a flag is lifted, a draft that saw its words or that has them is published"
    with scenarios {
  with_server(() => {
    (root, cat) = (edit_mill(mill, "{mill} {wheel}"), sign_up("cat"))
    earlier = propose(cat, "Mill", old_mill)
    _ = flag(root, 2)
    whole = propose(cat, "Mill", "{old_mill} {wheel}")
    lift_flag(root, 2)

    (draft, authors) = each((earlier, "ann:6 cat:1"), (whole, "bob:11 ann:6 cat:1"))
    expect root.post("{draft}/publish", "").status() == 201
    expect authors_of("Mill") == authors
  })
}

test "a hidden word isn't kept just because the draft has its visible twin" with scenarios {
  with_server(() => {
    root = edit_mill("Hale mill is old.", "Hale mill, Hale mill is old.")
    _ = flag(root, 2)
    expect text_of("Mill") == "[…] Hale mill is old."
    (seen, whole) = (
      propose(root, "Mill", "[…] Now Hale mill is old."),
      propose(root, "Mill", "Hale mill, Hale mill is very old."),
    )

    lift_flag(root, 2)
    expect root.post("{seen}/publish", "").text_at("error") == "stale_base"
    expect root.post("{whole}/publish", "").status() == 201
  })
}

test "a draft that's published just as the flag is lifted goes wholly before or after"
    with scenarios {
  with_server(() => {
    (root, cat) = (edit_mill(mill, "{mill} {wheel}"), sign_up("cat"))
    _ = flag(root, 2)
    draft = propose(cat, "Mill", "{old_mill} […]")
    replies = simulate(only: [], () => tasks.map_index(2, i => {
      if i == 0 { root.post("{draft}/publish", "") } else { root.delete("/contributions/2/flag") }
    }))

    if replies[0].status() == 201 {
      expect text_of("Mill") == "{old_mill} […]"
    } else {
      expect replies[0].text_at("error") == "stale_base" and text_of("Mill") == "{mill} {wheel}"
    }
  })
}

// Contributions 1 to 3 each write a sentence of two halves, and 4 repeats the second one's.
const halves = [
  "a1 a2 a3 a4", "a5 a6 a7 a8.", "b1 b2 b3 b4", "b5 b6 b7 b8.", "c1 c2 c3 c4", "c5 c6 c7 c8.",
]

const halves_in_order = [0, 1, 2, 3, 4, 5, 2, 3]

fn hide_halves(root: TestClient, is_hidden: [Bool]) {
  for id in 1..=3 {
    _ = match (is_hidden[2 * id - 2], is_hidden[2 * id - 1]) {
      (true, true) => flag(root, id)
      (true, false) => flag_part(root, PartFlag { only: [halves[2 * id - 2]] }, id)
      (false, true) => flag_part(root, PartFlag { except: [halves[2 * id - 2]] }, id)
      (false, false) => root.delete("/contributions/{id}/flag")
    }
  }
}

test "however flags change while a draft waits, it's stale just if it deletes what it couldn't see" (
  seed: u64,
) with scenarios {
  var rng = random.new(seed)
  was_hidden = List.filled_by(6, _ => rng.below(2) == 0)
  is_hidden = List.filled_by(6, _ => rng.below(6) == 0)
  is_kept = halves_in_order.map(half => rng.below(8) > if is_hidden[half] { 6 } else { 0 })
  (kept, deleted) = (
    List.filled_by(8, at => at).filter(at => is_kept[at]).map(at => halves_in_order[at]),
    List.filled_by(8, at => at).filter(at => not is_kept[at]).map(at => halves_in_order[at]),
  )

  with_server(() => {
    root = log_in("root")
    for size in 2..=8 by 2 {
      _ = publish(root, root, "Mill", halves_in_order[..size].map(half => halves[half]).join(" "))
    }

    hide_halves(root, was_hidden)
    draft = propose(root, "Mill", kept.map(half => halves[half]).join(" "))
    hide_halves(root, is_hidden)
    reply = root.post("{draft}/publish", "")
    if deleted.any(half => was_hidden[half] and not is_hidden[half]) {
      expect reply.text_at("error") == "stale_base"
    } else if kept.any(half => is_hidden[half]) {
      expect reply.text_at("error") == "suppressed_words"
    } else {
      expect reply.status() == 201
    }
  })
}

test "lifting a flag makes a draft stale only in an article where it hid words" with scenarios {
  with_server(() => {
    (root, cat) = (log_in("root"), sign_up("cat"))
    _ = publish(root, sign_up("bob"), "Wheels", wheel)
    _ = publish(root, sign_up("ann"), "Mill", "{mill} {wheel}")
    _ = flag(root, 1)
    (unseeing, unrelated) = (propose(cat, "Mill", old_mill), propose(cat, "Owls", "Owls hoot."))
    lift_flag(root, 1)

    reply = root.post("{unseeing}/publish", "")
    expect reply.status() == 409 and reply.text_at("error") == "stale_base"
    expect root.post("{unrelated}/publish", "").status() == 201
  })
}

test "a stale draft stays open, and is refused for that before any suppressed words"
    with scenarios {
  with_server(() => {
    root = edit_mill(mill, "{mill} {wheel}")
    _ = publish(root, log_in("bob"), "Cats", stolen)
    for contribution in [2, 3] { _ = flag(root, contribution) }
    draft = propose(sign_up("cat"), "Mill", "{mill} {stolen}")

    lift_flag(root, 2)
    stale = root.post("{draft}/publish", "")
    expect stale.status() == 409 and stale.text_at("error") == "stale_base"
    expect root.get(draft).text_at("status") == "open"

    _ = flag(root, 2)
    refused = root.post("{draft}/publish", "")
    expect refused.status() == 409 and refused.text_at("error") == "suppressed_words"

    lift_flag(root, 3)
    expect root.post("{draft}/publish", "").status() == 201 and authors_of("Mill") == "ann:6 bob:6"
  })
}
