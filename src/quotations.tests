import random
import ./credits { Origin }

// Words in capitals are someone else's. Shows the text with "_" for each covered word.
fn shown(text: Str, lists: Quotations) -> Text {
  split = words.split(text)
  origins = List.filled_by(split.size, at => {
    Origin(if split[at].text == split[at].text.upper_ascii() { 1 } else { 2 }, at)
  })

  covered = covered_in(Credited { words: split, origins }, 2, lists)
  List.filled_by(split.size, at => if covered.has(at) { "_" } else { split[at].key[..] }).join(" ")
}

test "a quotation names the contribution's own words, at every place where it matches" {
  expect shown("the cat. THE cat, the dog", Quotations { only: ["The[1] cat!"] })
    == "_ _ the _ the dog"
  expect shown("a b. c d. e", Quotations { only: ["b c d", "e"], except: ["c"] }) == "a _ c _ _"
  expect shown("a B c", Quotations { except: ["a"] }) == "a b _"
  expect shown("a B c", Quotations { except: [] }) == "_ b _"
  expect shown("東x 京y", Quotations { only: ["x京"] }) == "東 _ 京 y"
}

test "a quotation has to name a word, and the lists have to leave one covered" {
  nothing = each("", "...", "[…]", "c a", "B", "a b c d")
  expect shown("a B c", Quotations { except: ["a", nothing] }) fails BadQuotation.names_no_word(
    Unmatched { list: "except", number: 2, quotation: nothing }
  )

  lists = each(Quotations { only: [] }, Quotations { except: ["a b c"] })
  expect shown("a B c", lists) fails BadQuotation.leaves_nothing_covered
}

test "a word that's named in a repeated passage is named in each, but five words aren't a passage" {
  expect shown("x a b c d e f y a b c d e f", Quotations { only: ["x a b"] })
    == "_ _ _ c d e f y _ _ c d e f"
  expect shown("x a b c d e y a b c d e", Quotations { only: ["x a b"] })
    == "_ _ _ c d e y a b c d e"
  expect shown("x A b c d e f y a b c d e f", Quotations { only: ["x a b"] })
    == "_ a _ c d e f y a _ c d e f"
}

// README.md's rule for which words a quotation names, as slowly as need be.
fn slowly_named(text: [Text], quotations: [List<Text>]) -> List<Bool> {
  (keys, is_own) = (text.map(it => it.lower_ascii()), text.map(it => it == it.lower_ascii()))
  var is_named = text.map(_ => false)
  for quoted in quotations {
    for start in 0..keys.size {
      if keys[start..].first_items(quoted.size) != quoted { continue }
      for at in start..start + quoted.size { is_named[at] = is_own[at] }
    }
  }

  loop {
    before = copy is_named
    for one in 0..keys.size - 5 {
      for other in 0..keys.size - 5 {
        if keys[one..one + 6] != keys[other..other + 6] { continue }
        for i in 0..6 {
          if is_named[one + i] and is_own[other + i] { is_named[other + i] = true }
        }
      }
    }

    if is_named == before { return is_named }
  }
}

test "quotations cover the words that a slow search finds, in texts that are full of repeats" (
  seed: u64,
) {
  var rng = random.new(seed)
  letters = ["a", "a", "a", "b", "b", "b", "A", "B"]
  text: List<Text> = List.filled_by(1 + rng.below(30), _ => "{letters[rng.below(letters.size)]}")
  [only, except] = List.filled_by(2, _ => List.filled_by(rng.below(3), _ => {
    text[rng.below(text.size)..].first_items(1 + rng.below(9)).map(it => it.lower_ascii())
  })) else panic("there are two")

  lists = Quotations {
    only: if only.is_empty() { none } else { only.map(it => it.join(" ")) },
    except: except.map(it => it.join(" ")),
  }

  (is_named, is_spared) = (slowly_named(text, only), slowly_named(text, except))
  expected = List.filled_by(text.size, at => {
    is_wanted = if only.is_empty() { text[at] == text[at].lower_ascii() } else { is_named[at] }
    if is_wanted and not is_spared[at] { "_" } else { text[at].lower_ascii() }
  })

  if (only + except).any(quoted => not slowly_named(text, [copy quoted]).has(true)) {
    expect shown(text.join(" "), lists) fails BadQuotation.names_no_word(_)
  } else if not expected.has("_") {
    expect shown(text.join(" "), lists) fails BadQuotation.leaves_nothing_covered
  } else {
    expect shown(text.join(" "), lists) == expected.join(" ")
  }
}
