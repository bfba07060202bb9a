import ./credits { Piece }

// Every second part is contribution 2's.
fn credited(parts: [Str]) -> Credited {
  Credited.of(List.filled_by(parts.size, at => Piece {
    text: parts[at],
    origin: Origin(1 + at % 2),
  }))
}

test "a cut that only one neighbor matches is found just where it stood" {
  (first, second) = ("The mill stands by the river. ", "Barges came up the river. ")
  var memory = Memory.new()
  previous = credited([first, "The wheel groaned all night long. ", "{second}Trade grew."])
  memory.record(1, "mill", Credited.of([]), previous)
  memory.record(2, "mill", previous, credited(["{first}{second}Trade grew."]))
  for key in memory.cuts.all().keys() {
    if key.1.ends_with("2") { memory.cuts.remove(key) }
  }

  is_there = each(true, false)
  (before, after) = if is_there { ("{first}", "{second}") } else { ("{first}{second}", "") }
  text = credited([before, "The ", "{after}Trade grew."])
  var origins: Origins =
    text.origins.map(origin => if origin.contribution == 1 { some(origin) } else { none })
  memory.recall_cuts("mill", text.words, edit origins)
  expect origins[words.split(before).size] == if is_there { some(Origin(2)) } else { none }
}
