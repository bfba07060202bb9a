// Footnote marks are punctuation of the word before them.
import server/scenarios
import ../main { with_server }
import ./client {
  authors_of, credits_at, flag, log_in, propose, publish, publish_removal, queue, refusal, sign_up,
  text_of,
}
import ./samples { brewer, publish_mill, wheel }

test "an honest sentence can follow a mark, in the place of a suppressed one" with scenarios {
  (mark, is_flagged_first) =
    (each("[1]", "[1][2]", "[a]", "[note 3]", "[citation needed]"), each(true, false))
  with_server(() => {
    (root, ann, bob, cat) = (log_in("root"), sign_up("ann"), sign_up("bob"), sign_up("cat"))
    (first, last) = ("The mill stands by the river.{mark} ", "It closed in 1950.")
    _ = publish(root, ann, "Mill", "{first}{last}")
    _ = publish(root, bob, "Mill", "{first}{wheel} {last}")
    if is_flagged_first { _ = flag(root, 2) }
    expect root.post("{propose(cat, "Mill", "{first}{brewer} {last}")}/publish", "").status() == 201
    expect flag(root, 2).json_at("removals") == "[]"
    expect credits_at("/articles/Mill") == "ann:{first}|cat:{brewer} |ann:{last}"
  })
}

test "short sentences keep their credit as they're moved, restored and renumbered" with scenarios {
  with_server(() => {
    (root, ann, bob, cat) = (log_in("root"), sign_up("ann"), sign_up("bob"), sign_up("cat"))
    (eat, born, sleep) = ("Otters eat fish.", "Pups are born blind.", "They sleep afloat.")
    _ = publish(root, ann, "Otter", "{eat}[1] {born}[2] {sleep}[3]")
    _ = publish(root, bob, "Otter", "{sleep}[1] {eat}[2] {born}[3]")
    expect authors_of("Otter") == "ann:10"
    _ = publish(root, bob, "Otter", "{sleep}[1]")
    _ = publish(root, cat, "Otter", "{born}[1] {sleep}[2]")
    expect authors_of("Otter") == "ann:7"
  })
}

test "a mark is hidden and removed whole with its word, whoever numbered it" with scenarios {
  with_server(() => {
    (root, ann, bob, cat) = (log_in("root"), sign_up("ann"), sign_up("bob"), sign_up("cat"))
    (first, last) = ("The mill stands by the river.", "It closed in 1950.")
    _ = publish(root, ann, "Mill", "{first} {last}[1]")
    _ = flag(root, publish(root, bob, "Mill", "{first}[1] {wheel}[2] {last}[3]"))
    expect text_of("Mill") == "{first}[1] […] {last}[3]"
    expect root.post("{queue(root)[0]}/publish", "").status() == 201
    expect text_of("Mill") == "{first}[1] {last}[3]"
    _ = publish(root, cat, "Mill", "{first}[1] {last}[2]")
    expect credits_at("/articles/Mill") == "ann:{first}[1] {last}[2]"
  })
}

test "marks don't disguise a suppressed sentence" with scenarios {
  with_server(() => {
    (root, _) = publish_mill()
    _ = flag(root, 2)
    disguised = "The great wheel[7] groaned through the[7] long nights of[7] the flood."
    expect refusal(root, "Wheels", disguised) == "suppressed_words"
  })
}

test "a removal keeps a sentence's stop, and not the mark after it" with scenarios {
  with_server(() => {
    (root, ann, bob, cat) = (log_in("root"), sign_up("ann"), sign_up("bob"), sign_up("cat"))
    _ = publish(root, ann, "Cats", "Cats sit. They hunt.")
    _ = publish(root, bob, "Cats", "Cats sit on warm velvet cushions all day. They hunt.")
    _ = publish(root, cat, "Cats", "Cats sit on warm velvet cushions all day.[1] They hunt.")
    _ = flag(root, 2)
    publish_removal(root, "Cats")
    expect text_of("Cats") == "Cats sit. They hunt."
  })
}

test "what's in brackets and isn't a mark earns credit as ordinary words" with scenarios {
  with_server(() => {
    (root, ann, bob) = (log_in("root"), sign_up("ann"), sign_up("bob"))
    _ = publish(root, ann, "Mill", "The mill stands by the river.")
    _ = publish(root, bob, "Mill", "The mill stands by the river.[1650][rebuilt in oak]")
    expect authors_of("Mill") == "ann:6 bob:4"
  })
}
