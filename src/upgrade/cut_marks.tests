import ../credits { Passage }
import ../words

test "a mark that's cut anywhere goes back to its word, and no word changes hands" {
  parts = each(["Cats.[", "1] Dogs.[", "2]"], ["Cats[note ", "1][a] Dogs ", "?[2]"])
  cut = List.filled_by(3, at => Passage { text: parts[at], origin: at })
  mended = with_whole_marks(credits.unplaced(cut))
  expect credits.texts_of(mended).join("") == credits.text_of(cut)
  expect mended.map(it => (words.split(it.text).map(word => word.key), it.origin.contribution))
    == [(["cats"], 0), (["dogs"], 1)]
}
