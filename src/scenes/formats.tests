// Opens data that was really saved in each of these formats, which upgrade/upgrade.stet lists.
import server/scenarios { TestClient, kill, start }
import ../main { with_data }
import ../words
import ./client {
  PartFlag, authors_of, credits_at, flag, flag_part, log_in, publish, publish_removal, queue,
  queued_ids, queued_titles, refusal, removals_in, sign_up, text_of, work_of,
}
import ./fresh_sentences { alike_at_first, check_fresh_sentence }
import ./lines { laid_out, moulin }
import ./members { check_nine }
import ./samples { elephants, event, mill, steps, thailand, treaty, wheel }
import ./signs { with_signs }

// ## Format 2, which took marks for words

// It has these contributions, of which 1, 5 and 10 are flagged:
//  1. bob, Wheels: `wheels`, with the marks [1], [2] and [3]
//  2. ann, Mill: The mill stands by the river. It closed in 1950.[1]
//  3. bob, Mill: The mill stands by the river.[1] {wheel}[2] It closed in 1950.[3]
//  4. ann, Cats: Cats sit. They hunt.
//  5. bob, Cats: Cats sit on warm velvet cushions all day. They hunt.
//  6. cat, Cats: Cats sit on warm velvet cushions all day.[note 1] They hunt.
//  7. ann, Diet: Diet[a]\nFish\nMice
//  8. bob, Diet: Nonsense
//  9. bob, Diet: Just fish
// 10. ann, Thailand: {thailand}
const format_2 = embed "../../test/format-2/"

fn with_format_2(autostart: Bool = true, scene: fn()) { with_data(format_2, autostart, scene) }

fn wheels(first: Str, second: Str, third: Str) -> Text {
  "Wheels groaned all night.{first} Floods shook the loft.{second} Swallows fled.{third}"
}

test "format 2's editions show the same text and passages" with scenarios {
  with_format_2(() => {
    expect credits_at("/articles/Wheels") == ":[…]"
    expect credits_at("/articles/Mill")
      == "ann:The mill stands by the river.[|bob:1] {wheel}[2] |ann:It closed in 1950.[|bob:3]"
    expect credits_at("/articles/Cats") == "ann:Cats sit |:[…]|cat:note 1] |ann:They hunt."
  })
}

test "format 2's suppressed passage is refused with its marks, other marks or none" with scenarios {
  with_format_2(() => {
    root = log_in("root")
    for text in [wheels("[1]", "[2]", "[3]"), wheels("[4]", "[5]", "[6]"), wheels("", "", "")] {
      expect refusal(root, "Floods", text) == "suppressed_words"
    }
  })
}

test "format 2's flag in a script without spaces covers its passages, and not a name"
    with scenarios {
  with_format_2(() => {
    root = log_in("root")
    expect refusal(root, "Siam", thailand) == "suppressed_words"
    expect refusal(root, "Elephants", elephants) == ""
  })
}

test "whatever fails as format 2 is upgraded, a later start finishes the job" with scenarios {
  with_format_2(autostart: false, () => {
    simulate(() => start([]))
    kill()
    start([])
    expect refusal(log_in("root"), "Floods", wheels("", "", "")) == "suppressed_words"
  })
}

test "a return to a format 2 edition's words brings back its credits, whatever the marks"
    with scenarios {
  with_format_2(() => {
    _ = publish(log_in("root"), sign_up("dan"), "Diet", "Diet\nFish[1]\nMice")
    expect authors_of("Diet") == "ann:3"
  })
}

test "a mark that format 2 gave to another writer goes with its word" with scenarios {
  with_format_2(() => {
    root = log_in("root")
    expect authors_of("Mill") == "bob:11 ann:10"
    _ = flag(root, 3)
    for removal in queue(root) { expect root.post("{removal}/publish", "").status() == 201 }
    expect credits_at("/articles/Mill")
      == "ann:The mill stands by the river.[1] It closed in 1950.[3]"
    expect credits_at("/articles/Cats") == "ann:Cats sit. They hunt."
    expect refusal(root, "Mill", "The mill stands by the river.[1] It closed in 1950.[2]") == ""
  })
}

test "any flag covers the part of a mark that format 2 gave to its contribution" with scenarios {
  with_format_2(() => {
    root = log_in("root")
    _ = flag_part(root, PartFlag { only: ["of the flood"] }, contribution: 3)
    left = "The great wheel groaned through the long nights"
    expect text_of("Mill") == "{mill}[[…] {left} […] It closed in 1950.[[…]"
    publish_removal(root, "Mill")
    expect credits_at("/articles/Mill") == "ann:{mill}[1] |bob:{left}. |ann:It closed in 1950.[3]"
  })
}

test "a mark that format 2 cut up is no word of whoever numbered it" with scenarios {
  with_format_2(() => { expect work_of("bob").has("3 11:{wheel}[2]") })
}

test "what shows of a cut-up mark after a hidden word is words of whoever numbered it"
    with scenarios {
  with_format_2(() => {
    expect work_of("cat").has("6 2:note 1]") and authors_of("Cats") == "ann:4 cat:2"
  })
}

// ## Format 3, which had no places

// It was saved after `spread_mixed_text`, Cat's `rearranged` Mill and a flag on contribution 2.
const format_3 = embed "../../test/format-3/"

test "format 3's flag covers everything, until it's changed to cover a part" with scenarios {
  with_data(format_3, () => {
    root = log_in("root")
    expect credits_at("/articles/Mill") == "ann:{mill} |:[…] |cat:oak |:[…]"
    expect text_of("Mill?edition=2") == "{mill} […]" and text_of("Towers") == "Towers are tall. […]"
    expect text_of("Treaty") == "The treaty of 1648 […] European diplomacy."
    expect queued_titles(root) == ["Floods", "Mill", "Towers", "Treaty"]
    expect root.get("/contributions/2").json_at("flag.only") == "null"

    expect removals_in(flag_part(root, PartFlag { only: [wheel] })) == ["Floods", "Mill"]
    expect text_of("Mill") == "{mill} {event} […] oak […] {steps}"
    expect text_of("Towers") == "Towers are tall. {steps}" and text_of("Treaty") == treaty
    expect queued_titles(root) == ["Floods", "Mill"]
    expect refusal(root, "Wheels", wheel) == "suppressed_words"
      and refusal(root, "Steps", steps) == ""
  })
}

test "whatever fails as format 3's places are worked out, a later start finishes the job"
    with scenarios {
  with_data(format_3, autostart: false, () => {
    simulate(() => start([]))
    kill()
    start([])
    _ = flag_part(log_in("root"), PartFlag { only: [wheel] })
    expect text_of("Mill") == "{mill} {event} […] oak […] {steps}"
  })
}

// ## Format 4, which had no index by author

// It was saved after `publish_nine`. Its administrator is "keeper", and Dan has joined.
const format_4 = embed "../../test/format-4/"

test "format 4's contributions are in their members' lists" with scenarios {
  with_data(format_4, () => {
    check_nine()
    expect work_of("dan") == [] and work_of("keeper") == []
  })
}

// ## Format 5, which took signs for punctuation

// Ann and Bob published each of `laid_out`, `with_signs` and `alike_at_first` there, as Lines0,
// Signs0, Stops0 and so on. Those of Bob's are contributions 13, 15 and up to 51, and are flagged.
// So are these, though only Firm's removal was published:
//  2. Load: Keep the weight > 9 sacks. (Ann had "<")
//  4. Firm: Hale & Sons owned it. (he added "& Sons", and the removal left "&")
//  7. Sums: Sums follow. Two + two = four. Six − one = five. (only "Two + two = four")
//  9. Sizes: Sizes follow. Oak > ash here. Elm < fir there. (only "Oak ash here")
// 11. Moulin: {moulin} « {roue}. » Il ferma en 1950. (only `roue`)
// Ann also has an open draft of Sums, from the text that readers saw.
const format_5 = embed "../../test/format-5/"

// Runs the scene with those flags as they were saved, and again with new ones in their place.
fn with_format_5(scene: fn(TestClient)) {
  is_flagged_again = each(false, true)
  with_data(format_5, () => {
    root = log_in("root")
    if is_flagged_again {
      for id in 13..=51 by 2 {
        expect root.delete("/contributions/{id}/flag").status() == 204
      }

      for id in 13..=51 by 2 { _ = flag(root, id) }
    }

    scene(root)
  })
}

test "format 5's lines stay as they were when words are hidden and removed" with scenarios {
  with_format_5(root => {
    for at, (anns, _, hidden) in laid_out {
      expect text_of("Lines{at}") == hidden
      publish_removal(root, "Lines{at}")
      expect credits_at("/articles/Lines{at}") == "ann:{anns}"
    }

    publish_removal(root, "Moulin")
    expect text_of("Moulin") == "{moulin} Il ferma en 1950."
  })
}

test "format 5's signs go to whoever wrote them" with scenarios {
  with_format_5(root => {
    expect authors_of("Signs0") == "ann:6"
    for at, (anns, _) in with_signs {
      publish_removal(root, "Signs{at}")
      expect text_of("Signs{at}") == anns and authors_of("Signs{at}") == "ann:{words.count(anns)}"
    }
  })
}

test "format 5's suppressed sentence doesn't get a fresh one refused" with scenarios {
  is_removed = each(true, false)
  with_format_5(root => {
    _ = sign_up("cat")
    for at, example in alike_at_first {
      if is_removed { publish_removal(root, "Stops{at}") }
      check_fresh_sentence(root, "Stops{at}", example)
    }
  })
}

test "format 5's editions keep their text, and their words keep their credit" with scenarios {
  with_data(format_5, () => {
    root = log_in("root")
    for id in 13..=51 by 2 { _ = root.delete("/contributions/{id}/flag") }
    for at, (_, bobs, _) in laid_out { expect text_of("Lines{at}") == bobs }
    for at, (_, bobs) in with_signs { expect text_of("Signs{at}") == bobs }
    expect credits_at("/articles/Lines2") == "ann:- a wheel |bob:of seasoned oak\n|ann:- a tower"
    expect credits_at("/articles/Signs3") == "ann:Smith |bob:& Crooks |ann:ran it for years."
    expect work_of("bob").has("29 2:ever measured")
  })
}

test "format 5's flag hides the signs that turn out to be its own, and prepares their removal"
    with scenarios {
  is_interrupted = each(false, true)
  with_data(format_5, autostart: not is_interrupted, () => {
    if is_interrupted {
      simulate(() => start([]))
      kill()
      start([])
    }

    root = log_in("root")
    expect text_of("Load") == "Keep the weight […] 9 sacks."
      and text_of("Firm") == "Hale […] owned it."
    for title in ["Load", "Firm"] { publish_removal(root, title) }
    expect text_of("Load") == "Keep the weight 9 sacks." and text_of("Firm") == "Hale owned it."
    expect work_of("keeper").map(entry => entry.cut(' ').1 else "") == ["0:", "0:", "0:"]
  })
}

test "format 5's quotations cover their own signs, and can be changed" with scenarios {
  with_data(format_5, () => {
    root = log_in("root")
    expect text_of("Sums") == "Sums follow. […] Six − one = five."
    expect text_of("Sizes") == "Sizes follow. […] Elm < fir there."
    _ = flag_part(root, PartFlag { only: ["one ="] }, contribution: 7)
    expect text_of("Sums") == "Sums follow. Two + two = four. Six − […] five."
  })
}

test "format 5's draft doesn't know what was hidden from it, so it isn't refused for that"
    with scenarios {
  with_data(format_5, () => {
    root = log_in("root")
    _ = root.delete("/contributions/7/flag")
    [id] = queued_ids(root, [("author", "ann")]) else panic("she saved one")
    expect root.post("/drafts/{id}/publish", "").status() == 201
  })
}
