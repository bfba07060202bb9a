// What's left of lines and quotation marks when words are hidden or removed.
import server/scenarios
import ../main { with_server }
import ./client { PartFlag, credits_at, flag, flag_part, publish_removal, text_of, work_of }
import ./samples { edit_mill, mill, wheel }

const today = "## Today\n\nIt is a museum."
const parts = "- a wheel\n- a tower"
const rows = "|---|---|\n| Hale | 1840 |"

// Each has Ann's text, Bob's, and what readers see once he's flagged.
pub const laid_out: List<(Text, Text, Text)> = [
  ("{mill}\n\n{today}", "{mill} {wheel}\n\n{today}", "{mill} […]\n\n{today}"),
  ("{mill}\n\n{today}", "{mill}\n\n## Floods\n\n{wheel}\n\n{today}", "{mill}\n\n[…]\n\n{today}"),
  (parts, "- a wheel of seasoned oak\n- a tower", "- a wheel […]\n- a tower"),
  (parts, "- a wheel\n- supposedly a tower", "- a wheel\n- […] a tower"),
  (parts, "- ghosts in every room\n{parts}", "[…]\n{parts}"),
  (parts, "{parts}\n- ghosts in every room", "{parts}\n[…]"),
  (
    "| Mill | Year |\n{rows}",
    "| Mill of doom | Year or so |\n{rows}",
    "| Mill […] | Year […] |\n{rows}",
  ),
  (
    "水车很大。「很旧」他说。",
    "水车很大。漫漫长夜里不停地呻吟着。「很旧」他说。",
    "水车很大。[…]「很旧」他说。",
  ),
  ("Record low\n− 5 °C", "Record low ever measured\n− 5 °C", "Record low […]\n− 5 °C"),
]

test "hiding and removing words leaves other people's lines as they were" with scenarios {
  (anns, bobs, hidden) = laid_out[each(0..laid_out.size)]
  with_server(() => {
    root = edit_mill(anns, bobs)
    _ = flag(root, 2)
    expect text_of("Mill") == hidden
    publish_removal(root, "Mill")
    expect credits_at("/articles/Mill") == "ann:{anns}"
  })
}

pub const moulin = "Le moulin est ancien."
const roue = "La grande roue gémissait toute la nuit"

test "an opening quotation mark is removed with the word after it" with scenarios {
  with_server(() => {
    root = edit_mill(moulin, "{moulin} « {roue}. » Il ferma en 1950.")
    _ = flag_part(root, PartFlag { only: [roue] })
    publish_removal(root, "Mill")
    expect text_of("Mill") == "{moulin} Il ferma en 1950."
  })
}

test "an excerpt doesn't end in what begins the next line or quotation" with scenarios {
  rest = each("\n− 5 °C", "\n---\n## Today", " « Froid »")
  with_server(() => {
    _ = edit_mill("Record low{rest}", "Record low ever measured{rest}")
    expect work_of("bob") == ["2 2:ever measured"]
  })
}

test "a removal keeps lines that end in a carriage return, as its preview shows" with scenarios {
  anns = "- a wheel\r\n- a tower"
  with_server(() => {
    root = edit_mill(anns, "- a wheel of seasoned oak\r\n- ghosts in every room\r\n- a tower")
    removal = flag(root, 2).text_at("removals.0.draft")
    expect text_of("Mill") == "- a wheel […]\r\n- a tower"

    preview = root.get("/drafts/{removal}/preview")
    expect preview.int_at("passages.size") == 1 and preview.text_at("passages.0.text") == anns
    changes = List.filled_by(preview.int_at("changes.size"), i => preview.json_at("changes.{i}"))
    expect changes.filter(change => not change.starts_with(`{"kind":"same"`))
      == [`{"kind":"removed","text":" […]"}`]

    publish_removal(root, "Mill")
    expect text_of("Mill") == anns
  })
}

test "a whole table is counted by its words, and is hidden and removed with its bars"
    with scenarios {
  (anns, cells) = ("{mill}\n\nIt is shut.", "Ghost | Year |\n|---|---|\n| Anne | 1840 |")
  with_server(() => {
    root = edit_mill(anns, anns.replace("It", "| {cells}\n\nIt"))
    expect work_of("bob") == ["2 4:{cells}"]
    _ = flag(root, 2)
    expect text_of("Mill") == "{mill}\n\n[…]\n\nIt is shut."
    publish_removal(root, "Mill")
    expect text_of("Mill") == anns
  })
}

test "only ASCII space is shown after a hidden word, though a removal keeps any" with scenarios {
  with_server(() => {
    root = edit_mill("猫犬", "猫東\u{3000}犬")
    _ = flag(root, 2)
    expect text_of("Mill") == "猫[…]犬"
    publish_removal(root, "Mill")
    expect text_of("Mill") == "猫\u{3000}犬"
  })
}
