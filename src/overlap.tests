// Draws sentences that share words with a flagged one, by chance or because they were copied. No
// word is made up twice, so two texts have in common just what a test gives them.
import random { Rng }
import ./credits { Credited }
import ./wiki { Wiki }

// These are the contributions of the first two editions.
const ann = 1
const bob = 2

type Sentence = List<Text>

// A word of each counts for so many quarters. `first` is the first of its letters.
table Script | quarters: Int | first: Char {
  latin      | 4             | 'w'
  chinese    | 2             | '一'
  hiragana   | 2             | 'な'
  katakana   | 2             | 'ナ'
  thai       | 1             | 'ก'
  lao        | 1             | 'ທ'
  khmer      | 1             | 'ក'
  burmese    | 1             | 'က'
}

// Outside Latin, it's one of five letters, which its accents tell from any other word.
fn Script.word(self, serial: Int) -> Text {
  if self is :latin { return "w{serial}" }
  letter = Char.of(u32(Int(@first) + serial % 5)) else panic("these are all letters")
  "{letter}{(serial / 5).to_radix(2, 1).replace("0", "\u{e48}").replace("1", "\u{e49}")}"
}

fn quarters_of(word: Str) -> Int {
  first = Int(word.char_list()[0])
  Script.all.first_where(it => 0 <= first - Int(it.first) < 5)?.quarters else panic("it's made up")
}

// Its words are drawn from `scripts`.
data World { rng: Rng, wiki: Wiki, scripts: List<Script>, serial: Int = 0 }

fn World.new(seed: u64, scripts: [Script] = [:latin]) -> World {
  World { rng: random.new(seed), wiki: Wiki(), scripts }
}

// Chooses Latin alone, any one script, or a mix.
fn each_mix(seed: u64) -> List<Script> {
  var rng = random.new(seed)
  (one, other) = (Script.all[1 + rng.below(7)], Script.all[1 + rng.below(7)])
  mixes: List<List<Script>> = [[:latin], [one], [:latin, one, one, other]]
  copy mixes[each(0..3)]
}

// Returns about how many of its words are as long as one Latin word.
fn World.scale(self) -> Int {
  (4 * @scripts.size).ceil_div(@scripts.sum(it => it.quarters))
}

// Makes up from `least` to `most` words.
fn World.new_words(edit self, least: Int, most: Int) -> Sentence {
  List.filled_by(least + @rng.below(most - least + 1), _ => {
    @serial += 1
    @scripts[@rng.below(@scripts.size)].word(@serial)
  })
}

// Returns each word's origin, or none if the text is refused for its suppressed words.
fn World.publish(edit self, title: Str, page: [Sentence]) -> List<Int>? {
  text = page.filter(it => not it.is_empty()).map(it => it.join(" ") + ".").join(" ")
  if not @wiki.try_publish(title, text) { return none }
  visible = @wiki.state.without_suppressed(title, @wiki.state.latest(title))
  Credited.of(visible).contributions()
}

// ## Honest sentences

// What has become of Bob's sentence when Cat writes hers.
type Stage = standing | deleted | flagged | removed

// Ann publishes two sentences, and Bob adds `theirs` between them.
fn World.set_up(edit self, before: Sentence, theirs: Sentence, after: Sentence, stage: Stage) {
  _ = @publish("mill", [before, after])
  _ = @publish("mill", [before, theirs, after])
  if stage is :deleted { _ = @publish("mill", [before, after]) }
  @reach(stage)
}

// Flags Bob, and publishes the removal, if that has happened by this stage.
fn World.reach(edit self, stage: Stage) {
  if stage is :flagged | :removed { @wiki.flag(bob) }
  if stage is :removed {
    removal = @wiki.state.removal_draft("mill") else panic("Bob's sentence is still there")
    @wiki.publish_draft(removal)
  }
}

// An edit has all of the sentence that it replaces, or half of both, or four words that are half of
// either.
fn is_edit(old_size: Int, new_size: Int, shared: Int) -> Bool {
  halves = [old_size, new_size].count(size => 2 * shared >= size)
  shared == old_size or halves == 2 or (shared >= 4 and halves == 1)
}

test "a sentence that isn't an edit is all its writer's, however it begins or ends" (seed: u64) {
  (stage, title) = (each(Stage.all), each("mill", "other"))
  var world = World(seed)
  (first, last) = (world.new_words(0, 3), world.new_words(0, 3))
  shared = first.size + last.size
  theirs = first + world.new_words(if shared == 0 { 1 } else { 0 }, 12) + last
  mine = first + world.new_words(1, 12) + last

  var before = world.new_words(0, 10), after = world.new_words(0, 10)
  world.set_up(before, theirs, after, stage)

  // She may also rewrite the sentences on either side, apart from the words next to hers.
  if world.rng.below(2) == 0 {
    before = world.new_words(1, 9) + before.last_items(world.rng.below(6))
  }

  if world.rng.below(2) == 0 {
    after = after.first_items(world.rng.below(6)) + world.new_words(1, 9)
  }

  cat = world.wiki.state.next_contribution()
  found = world.publish(title, [before, mine, after])
    .map(origins => copy origins[before.size..before.size + mine.size])
  if title == "mill" and stage is :standing | :flagged and is_edit(theirs.size, mine.size, shared) {
    credited = mine.map(word => if theirs.has(word) { bob } else { cat })
    expect found == if stage is :flagged { none } else { some(credited) }
    return
  }

  expect found == some(List.filled(mine.size, cat))
  world.wiki.flag(bob)
  expect world.wiki.state.removal_draft(title) is none
  expect world.publish(title, [before, mine, after, world.new_words(1, 3)]) is not none
}

const labels = [
  "Dr.", "Mr.", "Mrs.", "Ms.", "Prof.", "Rev.", "St.", "Mt.", "DR.", "J.", "É.", "(Ж.", "A.[1]",
]

const list_numbers = ["\n3.", "\n  12.", "\n## 3.1.", "\n٣."]
const stops = [".", ".¹", "?²³", `."⁴`, ".¹,²", ".[1]⁵", "。¹"]

test "a fresh sentence is its writer's, despite shared titles, initials, numbers or raised digits" (
  seed: u64,
) {
  stage = each(Stage.all)
  var world = World(seed)
  var first = List.filled_by(world.rng.below(4), _ => "{labels[world.rng.below(labels.size)]}")
  if first.is_empty() { first = world.new_words(1, 3) }
  if world.rng.below(3) == 0 { first[0] = list_numbers[world.rng.below(list_numbers.size)] }
  (theirs, mine) = (first + world.new_words(4, 12), first + world.new_words(4, 12))

  // The first sentence's stop is drawn, so it's written as one with the next.
  var before = world.new_words(4, 10)
  before[before.size - 1].add(stops[world.rng.below(stops.size)])
  after = world.new_words(1, 10)
  _ = world.publish("mill", [before + after])
  _ = world.publish("mill", [before + theirs, after])
  if stage is :deleted { _ = world.publish("mill", [before + after]) }
  world.reach(stage)

  cat = world.wiki.state.next_contribution()
  found = world.publish("mill", [before + mine, after])
  expect found.map(origins => origins.filter(origin => origin != ann))
    == some(List.filled(mine.size, cat))
  world.wiki.flag(bob)
  expect world.wiki.state.removal_draft("mill") is none
}

// Joins `middle` to the sentence before it, to the one after it, or to both.
fn joined(before: Sentence, middle: Sentence, after: Sentence, joins: Int) -> List<Sentence> {
  match joins {
    0 => [before + middle, after]
    1 => [before, middle + after]
    else => [before + middle + after]
  }
}

test "a fresh sentence stays its writer's, whichever of its neighbors it's then joined to" (
  seed: u64,
) {
  (stage, joins) = (each(Stage.standing, Stage.deleted), each(0..3))
  var world = World(seed)
  (first, last) = (world.new_words(0, 3), world.new_words(0, 3))
  (theirs, mine) = (first + world.new_words(7, 12) + last, first + world.new_words(7, 12) + last)
  (before, after) = (world.new_words(1, 10), world.new_words(1, 10))
  world.set_up(before, theirs, after, stage)
  credited = world.publish("mill", [before, mine, after])
  expect world.publish("mill", joined(before, mine, after, joins)) == credited
  world.wiki.flag(bob)
  expect world.wiki.state.removal_draft("mill") is none
}

test "a fresh sentence is its writer's, even if the words that it replaces ran on from others" (
  seed: u64,
) {
  (stage, joins) = (each(Stage.all), each(0..3))
  var world = World(seed)
  (first, last) = (world.new_words(0, 3), world.new_words(0, 3))
  (theirs, mine) = (first + world.new_words(7, 12) + last, first + world.new_words(7, 12) + last)
  (before, after) = (world.new_words(4, 10), world.new_words(4, 10))
  _ = world.publish("mill", [before, after])
  _ = world.publish("mill", joined(before, theirs, after, joins))
  if stage is :deleted { _ = world.publish("mill", [before, after]) }
  world.reach(stage)

  // She adds a word to each of Ann's sentences, so that they aren't simply restored.
  (cat, added) = (world.wiki.state.next_contribution(), world.new_words(2, 2))
  expect world.publish("mill", [added[..1] + before, mine, after + added[1..]])
    == some([cat] + before.map(_ => ann) + mine.map(_ => cat) + after.map(_ => ann) + [cat])
}

// Returns a sentence that has the `shared` words in order, with up to `most` new ones around each.
fn World.scatter(edit self, shared: Sentence, most: Int) -> Sentence {
  shared.flat_map(word => @new_words(0, most) + [copy word]) + @new_words(0, most)
}

test "a sentence that isn't an edit is all its writer's, wherever its few shared words are" (
  seed: u64,
) {
  (stage, (their_spread, my_spread)) =
    (each(Stage.standing, Stage.flagged), each((1, 1), (1, 5), (5, 1)))
  var world = World(seed)
  shared = world.new_words(1, 3)
  (theirs, mine) = (world.scatter(shared, their_spread), world.scatter(shared, my_spread))
  (before, after) = (world.new_words(0, 10), world.new_words(0, 10))
  world.set_up(before, theirs, after, stage)

  cat = world.wiki.state.next_contribution()
  found = world.publish("mill", [before, mine, after])
    .map(origins => copy origins[before.size..before.size + mine.size])

  // It's also an edit if it only deletes, or has three of four words that aren't just the same
  // ends.
  has_same_ends = [0, 1, 2, 3].any(count => {
    theirs.first_items(count) + theirs.last_items(3 - count) == shared
      and mine.first_items(count) + mine.last_items(3 - count) == shared
  })

  is_most = shared.size == 3 and min(theirs.size, mine.size) == 4 and not has_same_ends
  if mine == shared or is_most or is_edit(theirs.size, mine.size, shared.size) {
    credited = mine.map(word => if shared.has(word) { bob } else { cat })
    expect found == if stage is :flagged { none } else { some(credited) }
  } else {
    expect found == some(List.filled(mine.size, cat))
  }
}

test "an edit that keeps most of a sentence keeps its credits, whatever has the other words" (
  seed: u64,
) {
  is_fresh_first = each(true, false)
  var world = World(seed)
  (first, last) = (world.new_words(1, 5), world.new_words(1, 5))
  lost = world.new_words(1, first.size + last.size - 1)
  edited = first + world.new_words(lost.size, lost.size) + last
  fresh = lost.flat_map(word => world.new_words(2, 4) + [copy word]) + world.new_words(20, 20)
  page: List<Sentence> = if is_fresh_first { [fresh, edited] } else { [edited, fresh] }
  _ = world.publish("mill", [first + lost + last])

  credited = page.flat_map(it => it.map(word => if (first + last).has(word) { ann } else { bob }))
  expect world.publish("mill", page) == some(credited)
}

// One cut or one insertion leaves a sentence in two pieces. Any long text has a short one's words
// if they may be in more.
test "a sentence is only an edit of a longer text if it's in two pieces there" (seed: u64) {
  (stage, count, is_longer) = (each(Stage.standing, Stage.flagged), each(2..6), each(true, false))
  var world = World(seed)
  pieces = List.filled_by(count, _ => world.new_words(1, 3))
  short: List<Sentence> = [pieces.flat_map(piece => piece)]
  long = pieces.map(piece => world.new_words(3, 9) + piece + world.new_words(3, 9))
  (theirs, mine) = if is_longer { (short, long) } else { (long, short) }
  _ = world.publish("mill", [])
  _ = world.publish("mill", theirs)
  if stage is :flagged { world.wiki.flag(bob) }

  (cat, is_kept) = (world.wiki.state.next_contribution(), count == 2)
  credited = mine.flat_map(sentence => sentence.map(word => {
    if is_kept and short[0].has(word) { bob } else { cat }
  }))

  expect world.publish("mill", mine)
    == if is_kept and stage is :flagged { none } else { some(credited) }
}

test "suppressed words that are put back by themselves are refused, whatever else changes" (
  seed: u64,
) {
  (stage, is_at_start) = (each(Stage.flagged, Stage.removed), each(true, false))
  var world = World(seed)
  var before = world.new_words(4, 10), after = world.new_words(4, 10)
  theirs = world.new_words(1, 12)
  world.set_up(before, theirs, after, stage)

  if world.rng.below(2) == 0 { before[1] = "changed" }
  if world.rng.below(2) == 0 { after[1] = "altered" }
  count = 1 + world.rng.below(3)
  page = if is_at_start {
    [before, theirs.first_items(count) + after]
  } else {
    [before + theirs.last_items(count), after]
  }

  expect world.publish("mill", page) is none
}

// Every place is beside the same word. Bob puts his words in one, and Cat puts some of them in one.
test "deleted words are only restored where they stood, and not beside their neighbor's twin" (
  seed: u64,
) {
  (stage, is_after) = (each(Stage.deleted, Stage.flagged, Stage.removed), each(true, false))
  var world = World(seed)
  neighbor = world.new_words(1, 1)
  ends = List.filled_by(3, _ => {
    (head, tail) = (world.new_words(6, 9), world.new_words(6, 9))
    if is_after { (head + neighbor, tail) } else { (head, neighbor + tail) }
  })

  (theirs, count) = (world.new_words(1, 8), 1 + world.rng.below(4))
  mine = copy if is_after { theirs.first_items(count) } else { theirs.last_items(count) }
  (their_place, my_place) = (world.rng.below(3), world.rng.below(3))
  _ = world.publish("mill", with_inserted(ends, their_place, []))
  _ = world.publish("mill", with_inserted(ends, their_place, theirs))
  if stage is :deleted {
    _ = world.publish("mill", with_inserted(ends, their_place, []))
  }

  world.reach(stage)

  // She also changes the third word on each side, so that no passage or sentence is recognized.
  var page = with_inserted(ends, my_place, mine)
  at = ends[my_place].0.size
  (page[my_place][at - 3], page[my_place][at + mine.size + 2]) = ("changed", "altered")
  start = page[..my_place].sum(sentence => sentence.size) + at

  // Four words that are still in the latest edition are a moved phrase, wherever they're put.
  is_his = my_place == their_place or (stage is :flagged and mine.size == 4)
  origin = if is_his { bob } else { world.wiki.state.next_contribution() }
  found = world.publish("mill", page).map(origins => copy origins[start..start + mine.size])
  expect found
    == if origin == bob and stage is not :deleted {
      none
    } else {
      some(List.filled(mine.size, origin))
    }
}

fn with_inserted(ends: [(Sentence, Sentence)], place: Int, middle: Sentence) -> List<Sentence> {
  List.filled_by(ends.size, at => {
    if at == place { ends[at].0 + middle + ends[at].1 } else { ends[at].0 + ends[at].1 }
  })
}

// ## Copies

// `source` is the contribution that it's copied from, if any. `sentence` counts the stops before
// it.
data CopiedWord { spelling: Text, source: Int?, sentence: Int }

fn page_of(text: [CopiedWord]) -> List<Sentence> {
  text.chunks_by(word => word.sentence).map(sentence => sentence.map(word => word.spelling))
}

// Bob adds some words to Ann's article. Returns a copy of it with a few words and stops changed.
fn World.copy_of_article(edit self) -> List<CopiedWord> {
  var original = List<CopiedWord>(), sentence = 0
  for source in [ann, bob, ann] {
    for spelling in @new_words(1, 12 * @scale()) {
      if @rng.below(6) == 0 { sentence += 1 }
      original.push(CopiedWord { spelling, source, sentence })
    }
  }

  _ = @publish("mill", page_of(original.filter(word => word.source == some(ann))))
  expect @publish("mill", page_of(original)) == some(original.filter_map(word => word.source))

  var extra_stops = 0
  for edit word in original {
    if @rng.below(8 * @scale()) == 0 {
      (word.spelling, word.source) = (@new_words(1, 1).join(""), none)
    }

    if @rng.below(12) == 0 { extra_stops += 1 }
    word.sentence += extra_stops
  }

  original
}

fn is_passage(run: [CopiedWord]) -> Bool { run.sum(word => quarters_of(word.spelling)) >= 6 * 4 }

// README.md's rule on a sentence's first or last three words, for passages that are as long as they
// can be. A word with no origin is none.
fn expected_origins(text: [CopiedWord]) -> List<Int?> {
  var certain = List<CopiedWord>(), recognized = List<CopiedWord>()
  for passage in text.chunks_by(word => word.source is none) {
    if passage[0].source is none or not is_passage(passage) { continue }
    recognized.extend(passage)
    for reached in passage.chunks_by(word => word.sentence) {
      sentence_size = text.count(word => word.sentence == reached[0].sentence)
      if reached.size > 3 or reached.size == sentence_size { certain.extend(reached) }
    }
  }

  text.map(word => {
    is_traced =
      certain.any(other => other.sentence == word.sentence and other.source == word.source)
    if is_traced and recognized.has(word) { word.source } else { none }
  })
}

test "a copy keeps its credits, apart from a few words that it has of a sentence" (seed: u64) {
  var world = World(seed, each_mix(seed))
  text = world.copy_of_article()
  cat = world.wiki.state.next_contribution()
  expect world.publish("other", page_of(text))
    == some(expected_origins(text).map(origin => origin else cat))
}

fn is_refused(text: [CopiedWord]) -> Bool {
  expected_origins(text).has(bob)
    or text
      .chunks_by(word => word.source)
      .any(run => run[0].source == some(bob) and is_passage(run))
}

test "a suppressed copy stays out, even if it's published with stops and then without" (seed: u64) {
  var world = World(seed, each_mix(seed))
  text = world.copy_of_article()
  world.wiki.flag(bob)
  for version in [text, text.map(word => CopiedWord { ..word, sentence: 0 })] {
    expect (world.publish("other", page_of(version)) is none) == is_refused(version)
  }
}

test "a run that's shorter than a passage is mine in my article, and a longer one isn't" (
  seed: u64,
) {
  is_flagged_first = each(true, false)
  var world = World(seed, each_mix(seed))
  shared = world.new_words(4 * world.scale(), 7 * world.scale())
  (before, after) = (world.new_words(0, 9), world.new_words(0, 9))
  _ = world.publish("mill", [])
  _ = world.publish("mill", [world.new_words(0, 9) + shared + world.new_words(0, 9)])
  if is_flagged_first { world.wiki.flag(bob) }

  (cat, is_copy) =
    (world.wiki.state.next_contribution(), shared.sum(it => quarters_of(it)) >= 6 * 4)
  credited =
    before.map(_ => cat) + shared.map(_ => if is_copy { bob } else { cat }) + after.map(_ => cat)
  expect world.publish("other", [before + shared + after])
    == if is_copy and is_flagged_first { none } else { some(credited) }
  world.wiki.flag(bob)
  expect (world.wiki.state.removal_draft("other") is not none) == (is_copy and not is_flagged_first)
}

// Cat has a new word on one side of them, and another beyond their neighbor on the other.
test "deleted words that are put back are their writer's, however many and in any script" (
  seed: u64,
) {
  (stage, is_left_kept) = (each(Stage.deleted, Stage.flagged, Stage.removed), each(true, false))
  var world = World(seed, each_mix(seed))
  (before, after) = (world.new_words(20, 25), world.new_words(20, 25))
  (theirs, added) = (world.new_words(1, 7 * world.scale()), world.new_words(2, 2))
  _ = world.publish("mill", [before + after])
  _ = world.publish("mill", [before + theirs + after])
  if stage is :deleted { _ = world.publish("mill", [before + after]) }
  world.reach(stage)

  var mine = before + theirs + after
  (start, end) = (before.size, before.size + theirs.size)
  mine.insert(if is_left_kept { end } else { end + 1 }, added[0])
  mine.insert(if is_left_kept { start - 1 } else { start }, added[1])
  cat = world.wiki.state.next_contribution()
  credited =
    mine.map(word => if added.has(word) { cat } else if theirs.has(word) { bob } else { ann })
  expect world.publish("mill", [mine]) == if stage is :deleted { some(credited) } else { none }
}
