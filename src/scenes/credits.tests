// Credits follow words that are copied, restored or reordered.
import server/scenarios { kill, start }
import ../main { with_server }
import ./client {
  PartFlag, authors_of, credits_at, flag, flag_part, log_in, propose, publish, publish_removal,
  removals_in, sign_up, text_of, work_of,
}
import ./samples { edit_mill, publish_mill, wheel }

// ## Copies and reverts

test "credits follow a passage that's copied after a restart" with scenarios {
  with_server(() => {
    (root, ann, bo) = (log_in("root"), sign_up("ann"), sign_up("bo"))
    _ = publish(root, ann, "Cats", "Cats were sacred in ancient Egypt.")
    kill()
    start([])
    _ = publish(root, bo, "Egypt", "It is hot. Cats were sacred in ancient Egypt.")
    expect credits_at("/articles/Egypt") == "bo:It is hot. |ann:Cats were sacred in ancient Egypt."
  })
}

// These lines are too short to be recognized by themselves.
test "reverting an article brings back exactly its credits" with scenarios {
  with_server(() => {
    (root, ann, bo) = (log_in("root"), sign_up("ann"), sign_up("bo"))
    _ = publish(root, ann, "Cats", "Diet\nFish\nMice")
    _ = publish(root, bo, "Cats", "Nonsense")
    _ = publish(root, bo, "Cats", "Just fish")
    _ = publish(root, bo, "Cats", "Diet\nFish\nMice")
    expect credits_at("/articles/Cats") == "ann:Diet\nFish\nMice"
  })
}

test "an edit of the punctuation alone leaves every word its credit" with scenarios {
  with_server(() => {
    (root, ann, bo) = (log_in("root"), sign_up("ann"), sign_up("bo"))
    _ = publish(root, ann, "Vote", "Yes. He said yes.")
    _ = publish(root, bo, "Vote", "Yes, he said. Yes.")
    expect credits_at("/articles/Vote") == "ann:Yes, he said. Yes."
  })
}

test "a copy keeps the credit for a sentence's first words, if it has more of that sentence"
    with scenarios {
  with_server(() => {
    (root, cat) = publish_mill()
    first = "The mill stands by the river. "
    _ = publish(root, cat, "Floods", first + wheel.replace("great", "big"))
    expect credits_at("/articles/Floods")
      == "ann:{first}|bob:The |cat:big |bob:wheel groaned through the long nights of the flood."
  })
}

test "short sentences that are copied together keep their credit" with scenarios {
  with_server(() => {
    (root, ann, cat) = (log_in("root"), sign_up("ann"), sign_up("cat"))
    otter = "Otters eat fish. Pups are born blind."
    _ = publish(root, ann, "Otter", otter)
    _ = publish(root, cat, "Rivers", "Rivers are cold. {otter}")
    expect credits_at("/articles/Rivers") == "cat:Rivers are cold. |ann:{otter}"
  })
}

// ## Reordered sentences

const millers = "Its millers: Wilson, Taylor, Smith, Jones, Evans, Davies, Brown, Adams."
const sorted_millers = "Its millers: Adams, Brown, Davies, Evans, Jones, Smith, Taylor, Wilson."

test "reordering a sentence earns nothing, and a flag on its writer still hides it" with scenarios {
  (anns, bobs, count) = each(
    (millers, sorted_millers, 10),
    ("In 1950 the mill closed for good.", "The mill closed for good in 1950.", 7),
  )

  with_server(() => {
    root = edit_mill(anns, bobs)
    expect authors_of("Mill") == "ann:{count}" and work_of("bob") == ["2 0:"]
    expect removals_in(flag(root, 1)) == ["Mill"] and text_of("Mill") == "[…]"
  })
}

test "a hidden sentence can't be published again in another order" with scenarios {
  with_server(() => {
    root = log_in("root")
    _ = publish(root, sign_up("ann"), "Mill", millers)
    draft = propose(sign_up("bob"), "Mill", sorted_millers)
    _ = flag(root, 1)
    expect root.post("{draft}/publish", "").text_at("error") == "suppressed_words"
  })
}

test "a revert or an exact copy keeps its own credits, though it's also a reordering"
    with scenarios {
  (title, is_sorted_first) = each(("Mill", true), ("Names", true), ("Names", false))
  with_server(() => {
    (root, ann, bob) = (log_in("root"), sign_up("ann"), sign_up("bob"))
    if is_sorted_first { _ = publish(root, bob, title, sorted_millers) }
    _ = publish(root, root, "Mill", "")
    _ = publish(root, ann, "Mill", millers)
    if not is_sorted_first { _ = publish(root, bob, title, sorted_millers) }
    expect authors_of("Mill") == "ann:10"
    _ = publish(root, root, "Mill", sorted_millers)
    expect authors_of("Mill") == "bob:10"
  })
}

test "a flag on part of a sentence follows its words into their new order" with scenarios {
  with_server(() => {
    root = edit_mill(
      "Its millers: Wilson, Taylor, Smith, Jones.",
      "Its millers: Jones, Smith, Taylor, Wilson.",
    )

    _ = flag_part(root, PartFlag { only: ["Taylor, Smith"] }, contribution: 1)
    expect text_of("Mill") == "Its millers: Jones, […] Wilson."
    publish_removal(root, "Mill")
    expect text_of("Mill") == "Its millers: Jones, Wilson." and authors_of("Mill") == "ann:4"
  })
}
