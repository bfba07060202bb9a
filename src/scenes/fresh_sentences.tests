// A fresh sentence isn't refused or cut for a few words that it shares with a suppressed one.
import server/scenarios { TestClient, anonymous }
import ../main { with_server }
import ./client {
  authors_of, credits_at, flag, log_in, publish, publish_removal, queue, refusal, removals_in,
  sign_up, text_of,
}
import ./samples { brewer, edit_mill, mill, mill_with, publish_mill, wheel }

// ## Sentences that begin or end alike

test "an honest sentence can begin or end as the suppressed one in its place did" with scenarios {
  (honest, is_removed) =
    (each(brewer, "Insurers paid for repairs after the flood."), each(true, false))
  with_server(() => {
    (root, cat) = publish_mill()
    _ = flag(root, 2)
    if is_removed { publish_removal(root, "Mill") }
    _ = publish(root, cat, "Mill", mill_with(honest))
    expect authors_of("Mill") == "ann:14 cat:7"
  })
}

test "a flag takes nothing from a sentence that had already replaced the flagged one"
    with scenarios {
  with_server(() => {
    (root, cat) = publish_mill()
    _ = publish(root, cat, "Mill", mill_with(brewer))
    expect flag(root, 2).json_at("removals") == "[]" and queue(root).is_empty()
    expect anonymous().get("/articles/Mill").text_at("text") == mill_with(brewer)
    expect anonymous().get("/articles/Mill?edition=2").text_at("text") == mill_with("[…]")
  })
}

test "a sentence isn't an edit of one that it replaces, just because either is short"
    with scenarios {
  (copied, honest) =
    each((wheel, "The great wheel turned all day."), ("It burned.", "It was sold to a brewer."))
  is_flagged_first = each(true, false)
  with_server(() => {
    (root, cat) = publish_mill(copied)
    if is_flagged_first { _ = flag(root, 2) }
    _ = publish(root, cat, "Mill", mill_with(honest))
    expect flag(root, 2).json_at("removals") == "[]"
    expect authors_of("Mill") == "ann:14 cat:6"
  })
}

test "a sentence isn't an edit of one that it replaces, just because both have a stray word or two"
    with scenarios {
  (copied, honest) = each(
    ("The wheel was huge.", "The old building by the weir was sold to a brewer."),
    ("The great wheel was heard all through the flood.", "The building was sold."),
  )
  is_flagged_first = each(true, false)
  with_server(() => {
    (root, _) = publish_mill(copied)
    if is_flagged_first { _ = flag(root, 2) }
    expect refusal(root, "Mill", mill_with(honest)) == ""
    expect flag(root, 2).json_at("removals") == "[]"
  })
}

test "a stub and a whole article aren't edits of each other, though one has all the other's words"
    with scenarios {
  stub = "Paris is a city in France."
  article = "Paris glitters all night. Its river is slow and green. Every bridge hides a story. "
    + "No other city smells so sweet in spring. Poets call it the heart of France."
  ((copied, honest), is_flagged_first) = (each((article, stub), (stub, article)), each(true, false))
  with_server(() => {
    root = log_in("root")
    _ = publish(root, root, "Paris", copied)
    if is_flagged_first { _ = flag(root, 1) }
    expect refusal(root, "Paris", honest) == ""
    _ = flag(root, 1)
    expect anonymous().get("/articles/Paris").text_at("text") == honest
  })
}

test "an honest sentence keeps its first words when it's joined to the one before" with scenarios {
  honest = mill_with("The great wheel turned all day.")
  with_server(() => {
    (root, cat) = publish_mill()
    _ = publish(root, cat, "Mill", honest)
    _ = publish(
      root,
      root,
      "Mill",
      honest.replace("river. The", "river; the").replace("slate", "tin"),
    )
    expect authors_of("Mill") == "ann:13 cat:6 root:1"
    expect flag(root, 2).json_at("removals") == "[]"
  })
}

test "an honest sentence can begin as a suppressed clause in its place did" with scenarios {
  with_server(() => {
    root = log_in("root")
    _ = publish(root, root, "Mill", "Our mill stands by the river.")
    _ = publish(
      root,
      root,
      "Mill",
      "Our mill stands by the river, the great wheel groaning all night.",
    )
    _ = flag(root, 2)
    expect refusal(root, "Mill", "Our old mill stands by the river. {brewer}") == ""
  })
}

test "a sentence can be moved to where a suppressed one began with the same word" with scenarios {
  with_server(() => {
    (root, cat) = publish_mill()
    _ = flag(root, 2)
    publish_removal(root, "Mill")
    moved = "The mill stands by the river. The roof is slate. It closed in 1950."
    _ = publish(root, cat, "Mill", moved)
    expect credits_at("/articles/Mill") == "ann:{moved}" and authors_of("Mill") == "ann:14"
  })
}

test "an honest sentence can follow a copy of what stood before a suppressed one" with scenarios {
  with_server(() => {
    (root, cat) = publish_mill()
    _ = flag(root, 2)
    _ = publish(root, cat, "Brewery", "The mill stands by the river. {brewer}")
    expect authors_of("Brewery") == "cat:7 ann:6"
  })
}

test "a suppressed sentence is refused, as are four of its words, or one put back alone"
    with scenarios {
  is_removed = each(true, false)
  with_server(() => {
    (root, _) = publish_mill()
    _ = flag(root, 2)
    if is_removed { publish_removal(root, "Mill") }
    for back in [wheel, "The great wheel groaned all day.", "The", "flood", "The great wheel."] {
      expect refusal(root, "Mill", mill_with(back)) == "suppressed_words"
    }
  })
}

test "a word isn't put back where it stood just because it follows another \"in\"" with scenarios {
  (honest, is_removed) =
    ("Smith was born in Paris. He served in army for years.", each(true, false))
  with_server(() => {
    root = log_in("root")
    _ = publish(root, root, "Smith", honest)
    _ = publish(root, root, "Smith", honest.replace("Paris", "the glittering city of Paris"))
    _ = flag(root, 2)
    if is_removed { publish_removal(root, "Smith") }
    expect refusal(root, "Smith", honest.replace("Paris", "the Paris")) == "suppressed_words"
    expect refusal(root, "Smith", honest.replace("army", "the army")) == ""
  })
}

test "six suppressed words in a row are refused, wherever the sentences end" with scenarios {
  with_server(() => {
    (root, _) = publish_mill()
    _ = flag(root, 2)
    expect refusal(root, "Fairs", "We rode the great wheel. Groaned through the ride.")
      == "suppressed_words"
  })
}

test "a suppressed word can't come back in the sentence before, and then be joined on"
    with scenarios {
  with_server(() => {
    root = log_in("root")
    _ = publish(root, root, "Smith", "Smith runs a bank in Ohio.")
    _ = flag(root, publish(root, root, "Smith", "Crooked Smith runs a bank in Ohio."))
    expect refusal(root, "Ohio", "Roads are crooked. Smith runs a bank in Ohio.") == ""
    expect refusal(root, "Ohio", "Crooked Smith runs a bank in Ohio.") == "suppressed_words"
  })
}

// ## Stops that don't end a sentence

const to_start =
  "To start the mill:\n1. Open the sluice gate slowly.\n2. Release the brake on the wheel."

// Each has Ann's text, what Bob adds, what Cat adds in its place, and how many words that is.
pub const alike_at_first: List<(Text, Text, Text, Int)> = [
  (mill, " Dr. Jones poisoned the village well.", " Dr. Brown opened a clinic here in 1920.", 8),
  (mill, " St. Jones poisoned the village well.", " St. Brown opened a clinic here in 1920.", 8),
  (mill, " J. Jones poisoned the village well.", " J. Brown opened a clinic here in 1920.", 8),
  (
    to_start,
    "\n3. Pour the golden grain into the hungry hopper.",
    "\n3. Check that both stones are turning.",
    7,
  ),
  ("{mill}¹", " {wheel}", " The town has a small museum today.", 7),
]

// Bob has been flagged, and his words may have been removed.
pub fn check_fresh_sentence(root: TestClient, title: Str, example: (Text, Text, Text, Int)) {
  (anns, bobs, cats, count) = example
  expect refusal(root, title, anns + bobs) == "suppressed_words"
  _ = publish(root, log_in("cat"), title, anns + cats)
  expect authors_of(title).words().has("cat:{count}")
}

test "a fresh sentence can have a suppressed one's title, initial or number" with scenarios {
  (example, is_removed) = (alike_at_first[each(0..alike_at_first.size)], each(true, false))
  with_server(() => {
    (root, _) = (edit_mill(example.0, example.0 + example.1), sign_up("cat"))
    _ = flag(root, 2)
    if is_removed {
      publish_removal(root, "Mill")
      expect text_of("Mill") == example.0
    }

    check_fresh_sentence(root, "Mill", example)
  })
}

test "a flag doesn't cut a fresh sentence for having the flagged one's title, initial or number"
    with scenarios {
  (anns, bobs, cats, _) = alike_at_first[each(0..alike_at_first.size)]
  with_server(() => {
    root = edit_mill(anns, anns + bobs)
    _ = publish(root, sign_up("cat"), "Mill", anns + cats)
    expect removals_in(flag(root, 2)) == [] and text_of("Mill") == anns + cats
  })
}

test "a list's items keep their credit as they're sorted, restored and renumbered" with scenarios {
  with_server(() => {
    root = edit_mill("1. Wheel\n2. Tower\n3. Big dry loft", "1. Big dry loft\n2. Tower\n3. Wheel")
    expect authors_of("Mill") == "ann:8"
    _ = publish(root, root, "Mill", "1. Tower\n2. Wheel")
    expect authors_of("Mill") == "ann:4"
    _ = publish(root, root, "Mill", "1. Tower\n2. Wheel\n7. Big dry loft")
    expect authors_of("Mill") == "ann:7 root:1"
  })
}
