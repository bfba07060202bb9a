import ./sentences { sentence_sizes }

fn texts(text: Str) -> List<Text> { split(text).map(word => word.text) }
fn keys(text: Str) -> Text { split(text).map(word => word.key).join(" ") }

test "a word takes its punctuation and the space after it" {
  expect texts(` "Well-read" cats — (some) don't.`)
    == [` "Well-`, `read" `, "cats — ", "(some) ", "don't."]
  expect texts("").is_empty()
  expect texts("* * *") == ["* * *"]
}

test "a word takes what begins its line, or opens its quotation" {
  expect texts("a\n---\n\n  - b |\n|c|(d)|") == ["a\n---\n\n", "  - b |\n", "|c|", "(d)|"]
  expect texts("dit : « La roue » et « ...puis")
    == ["dit : ", "« La ", "roue » ", "et ", "« ...puis"]
  expect texts("大。[1]「很」他说：“……好") == ["大。[1]", "「很」", "他", "说：", "“……好"]
}

test "a quotation mark that closes stays with the word before it" {
  expect texts("„Faust“ ist »Faust«-Ausgabe") == ["„Faust“ ", "ist ", "»Faust«-", "Ausgabe"]
  expect texts("说：「……」。好") == ["说：「……」。", "好"]
}

test "a word is recognized whatever its case, punctuation and encoding" {
  expect keys("The CAT, (the cat!)") == "the cat the cat"
  expect keys("Don’t pay 1,000.50.") == "don't pay 1,000.50"
  expect keys("cafe\u{301} Café ﬁne ｃａｔ") == "café café fine cat"
}

test "an invisible character doesn't disguise a word" {
  expect keys("sto\u{200b}len wo\u{ad}rds \u{200b}here") == "stolen words here"
}

test "no character that doesn't show changes a word, wherever it's put" {
  text = "Don't pay, café: 1,000.50 € == £5 for 東京’s 🗼".char_list()
  plain = keys(text.map(c => "{c}").join(""))
  others = [0xad, 0x200b, 0x200d, 0x202e, 0x2060, 0xfe0f, 0xfeff, 0xfff9, 0xe0041]
  controls = List
    .filled_by(0xa0, code => code)
    .filter(code => code is 0..=8 | 14..=31 | 127..=0x84 | 0x86..=0x9f)
  for code in controls + others {
    unseen = Char.of(u32(code)) else panic("these are all characters")
    for at in 0..=text.size {
      expect keys((text[..at] + [unseen] + text[at..]).map(c => "{c}").join("")) == plain
    }
  }
}

test "a symbol, or a character of a script without spaces, is a word by itself" {
  expect keys("東京はTokyo🗼") == "東 京 は tokyo 🗼"
}

test "a single sign that stands alone after a word of its line is a word by itself" {
  expect keys("5 € or £5 & x\u{a0}×\u{a0}y =\u{338} z $.") == "5 € or 5 & x × y ≠ z $"
  expect keys("+ a % b | C++ <= d\n> e €東 €🗼") == "a b c d e 東 € 🗼"
  expect keys("a\n.b €[1]") == "a b €"
  expect keys("== See also ==") == "see also"
  expect texts("5 €[1] each\n€[2]") == ["5 ", "€[1] ", "each\n", "€[2]"]
}

fn lengths(text: Str) -> List<Int> { split(text).map(word => word.length) }

test "a character of a script without spaces is part of a word, and its accents add nothing" {
  expect lengths("cat café кот 고양이 7 ๒๕ 🗼") == [4; 7]
  expect lengths("猫ねネー々〇 ガ ｶ\u{ff9e} ⼀") == [2; 9]
  expect lengths("น้ำ ນ້ຳ ខ្មែ မြန်") == [1; 8]
}

test "a mark is punctuation of the word before it" {
  mark = each("[1]", "[999]", "[a]", "[z]", "[note 3]", "[note 120]", "[citation needed]", "[1][b]")
  (word, next) = each(("cat", " dog"), (`cat."`, " (dog"), ("猫。", "犬"), ("chat ?", " Non"))
  text = "{word}{mark}{next}"
  expect keys(text) == keys("{word}{next}")
  expect sentence_sizes(text) == sentence_sizes("{word}{next}")
  expect texts(text)[0].trim_end() == "{word}{mark}"
}

test "a mark stays with the word before it, though it touches the next" {
  expect texts("cat[note 1]dog .[1]owl") == ["cat[note 1]", "dog .[1]", "owl"]
}

test "what's in brackets is words, unless it has a mark's form" {
  for label in ["1650", "A", "ab", "é", "1a", "note", "note a", "note 1234", "note  3", "Note 3"] {
    expect keys("cat[{label}]") == keys("cat {label}")
  }

  expect keys("cat[ 1] dog[2 owl[3") == "cat 1 dog 2 owl 3"
  expect keys("cat[citation needed here]") == "cat citation needed here"
}

test "a mark's form is words, if it doesn't touch a word or its punctuation" {
  expect keys("[1] cat. [2] dog ([3]) owl\n*[a] bat") == "1 cat 2 dog 3 owl a bat"
  expect keys("?[1] cat [2][3]") == "1 cat 2"
}

test "any text's words join back into that text" (text: Text) {
  expect texts(text).join("") == text
}

const awkward = ["a", "7", " ", "\n", ".", "'", "\"", "東", "\u{301}", "\u{200b}", "🗼", "\u{a0}"]

test "the words of every short mix of awkward characters join back into that text" {
  for a in awkward {
    for b in awkward {
      for c in awkward {
        for d in awkward {
          text = [a, b, c, d].join("")
          expect texts(text).join("") == text
        }
      }
    }
  }
}

type Fragment = Int where 0 <= it < 22

const brackets = ["[", "]", "[1]", "[note ", "[note 2]", "?", ",", "-", " €", "="]

test "counting a text, or taking its beginning, agrees with splitting all of it" (
  chosen: List<Fragment>,
) {
  text = chosen.map(at => awkward.get(at) else brackets[at - awkward.size]).join("")
  all = split(text)
  expect count(text) == all.count(word => not word.key.is_empty())
  for wanted in 0..=all.size + 1 {
    expect beginning(text, wanted) == all.first_items(wanted).map(word => word.text).join("")
  }
}

test "every character that's counted as a word has a key" {
  set_time_limit(120s)
  for code in 0..=0x10ffff {
    text = "{Char.of(u32(code)) else continue}"
    expect count(text) == split(text).count(word => not word.key.is_empty())
  }
}
