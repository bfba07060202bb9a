// A sign that stands alone is a word.
import server/scenarios
import ../main { with_server }
import ./client {
  PartFlag, authors_of, flag, flag_part, log_in, publish, publish_removal, removals_in, sign_up,
  text_of, work_of,
}
import ./samples { edit_mill }

// Each has Ann's text and Bob's.
pub const with_signs: List<(Text, Text)> = [
  ("Entry costs 5 € for adults.", "Entry costs 5 or 6 € for adults."),
  ("Entry costs 5 €.", "Entry costs 5 or 6 €."),
  ("Here power = torque × speed.", "Here power output = torque applied × speed."),
  ("Smith ran it for years.", "Smith & Crooks ran it for years."),
  ("It is safe if load < 3 tons.", "It is safe if load on the wheel < 3 tons."),
  ("Entry costs 5 €[1].", "Entry costs 5 or 6 €[1] or more."),
]

test "a removal takes out its own signs, and nobody else's" with scenarios {
  (anns, bobs) = with_signs[each(0..with_signs.size)]
  with_server(() => {
    root = edit_mill(anns, bobs)
    count = authors_of("Mill").words().list().first_where(it => it.starts_with("ann:")) else ""
    _ = flag(root, 2)
    expect authors_of("Mill") == count
    publish_removal(root, "Mill")
    expect text_of("Mill") == anns and authors_of("Mill") == count
  })
}

test "a sign that stands alone is a word, and any other is punctuation" with scenarios {
  (text, count) =
    each(("Entry costs 5 € for adults.", 6), ("Entry costs £5.", 3), ("== See also ==", 2))
  with_server(() => {
    root = log_in("root")
    _ = publish(root, root, "Mill", text)
    expect authors_of("Mill") == "root:{count}"
  })
}

const lighter = "It is safe if load < 3 tons."
const heavier = "It is safe if load > 3 tons."

test "whoever changes a sign is credited with it, and a flag on them hides it" with scenarios {
  with_server(() => {
    root = edit_mill(lighter, heavier)
    expect authors_of("Mill") == "ann:7 bob:1" and work_of("bob") == ["2 1:>"]
    expect removals_in(flag(root, 2)) == ["Mill"]
    expect text_of("Mill") == "It is safe if load […] 3 tons."
  })
}

test "a quotation names a sign that it begins with, but needn't match a bullet" with scenarios {
  (quoted, hidden) = each(
    ("& Crooks", "Smith […] ran it.\n+ for years"),
    ("&", "Smith […] Crooks ran it.\n+ for years"),
    ("+ for", "Smith & Crooks ran it.\n+ […] years"),
  )

  with_server(() => {
    root = edit_mill("Smith ran it.", "Smith & Crooks ran it.\n+ for years")
    _ = flag_part(root, PartFlag { only: [quoted] })
    expect text_of("Mill") == hidden
  })
}

test "a spared sign after hidden words is still its writer's word" with scenarios {
  with_server(() => {
    root = edit_mill("Entry costs 5 for adults.", "Entry costs 5 or 6 € for adults.")
    _ = flag_part(root, PartFlag { only: ["or 6"] })
    expect text_of("Mill") == "Entry costs 5 […] € for adults."
    expect authors_of("Mill") == "ann:5 bob:1" and work_of("bob") == ["2 1:€"]
    publish_removal(root, "Mill")
    expect text_of("Mill") == "Entry costs 5 € for adults." and authors_of("Mill") == "ann:5 bob:1"
  })
}

test "a sign that a removal leaves first on its line stays there, and is no word" with scenarios {
  with_server(() => {
    root = log_in("root")
    _ = publish(root, sign_up("bob"), "Mill", "Mills vary.\nLoad three tons.")
    _ = publish(root, sign_up("ann"), "Mill", "Mills vary.\nLoad < three tons.")
    expect authors_of("Mill") == "bob:5 ann:1"
    _ = flag_part(root, PartFlag { only: ["Load"] }, contribution: 1)
    publish_removal(root, "Mill")
    expect text_of("Mill") == "Mills vary.\n< three tons." and authors_of("Mill") == "bob:4"
  })
}
