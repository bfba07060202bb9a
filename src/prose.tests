// Compares tracing with a model of real editing. Each edition makes several changes at once, to
// paragraphs and lists in which every contribution writes "the" and "of".
//
// The model only makes changes that README.md says are recognized. It knows each word's origin,
// unless that can't be told from the texts, as when one of two "the"s is deleted. Then it accepts
// any origin that the word has had in that sentence, and holds later editions to that answer.
import error
import random { Rng }
import ./quotations { Quotations }
import ./upgrade/upgrade
import ./views
import ./wiki { Wiki }
import ./words

const common = ["the", "of", "and", "in"]
const titles = ["a", "b"]

// A word that isn't common is only ever written once.
data ModelWord { spelling: Text, origin: Int }

fn ModelWord.is_common(self) -> Bool { common.has(@spelling) }

type Layout = prose | paragraph_end | list_item | heading

// `before` is its words in the last edition. It's empty if the sentence wasn't in that.
data Sentence {
  words: List<ModelWord>,
  layout: Layout,
  before: List<ModelWord> = [],
  is_pasted: Bool = false,
}

fn Sentence.is_untouched(self) -> Bool { @words == @before }

type Page = List<Sentence>

fn spelled(page: Page) -> Text {
  var text = ""
  for sentence in page {
    plain = sentence.words.map(word => word.spelling).join(" ")
    line = plain[..1].upper_ascii() + plain[1..]
    if sentence.layout is :list_item | :heading and text.ends_with(" ") { text.add("\n") }
    text.add(match sentence.layout {
      :prose => "{line}. "
      :paragraph_end => "{line}.\n\n"
      :list_item => "- {line}\n"
      :heading => "== {line} ==\n"
    })
  }

  text
}

// Common words are less than half of it, so they can't make it pass for another sentence.
fn is_distinctive(sentence: [ModelWord]) -> Bool {
  sentence.size >= 4 and 2 * sentence.count(word => word.is_common()) < sentence.size
}

// An edit keeps over half of the words, and doesn't retype one that it deletes.
fn is_recognizable(before: [ModelWord], after: [ModelWord], contribution: Int) -> Bool {
  (kept, added) = (
    after.filter(word => word.origin != contribution),
    after.filter(word => word.origin == contribution),
  )

  is_distinctive(after)
    and 2 * kept.size > max(before.size, after.size)
    and added.all(word => count_of(kept, word) == count_of(before, word))
}

fn count_of(sentence: [ModelWord], word: ModelWord) -> Int {
  sentence.count(other => other.spelling == word.spelling)
}

fn overlaps(some_words: [ModelWord], others: [ModelWord]) -> Bool {
  some_words.any(word => not word.is_common() and others.has(word))
}

data World { rng: Rng, wiki: Wiki, editions: [List<Page>; 2] = [[], []], serial: Int = 0 }

fn World.contribution(self) -> Int { @editions[0].size + @editions[1].size + 1 }

fn World.new_words(edit self, count: Int) -> List<ModelWord> {
  List.filled_by(count, _ => {
    @serial += 1
    spelling = if @rng.below(5) < 2 { "{common[@rng.below(common.size)]}" } else { "w{@serial}" }
    ModelWord { spelling, origin: @contribution() }
  })
}

fn World.layout(edit self) -> Layout { Layout.all[max(@rng.below(6) - 2, 0)] }

fn World.write(edit self, edit page: Page) {
  loop {
    written = @new_words(4 + @rng.below(12))
    if not is_distinctive(written) { continue }
    sentence = Sentence { words: written, layout: @layout() }
    return page.insert(@rng.below(page.size + 1), sentence)
  }
}

// Puts in a sentence of any earlier edition of `article`, if it has at least `least` words.
// It isn't put beside another version of itself, since either could then be the edited one.
fn World.bring(edit self, edit page: Page, article: Int, least: Int) {
  source = @rng.choice(@editions[article]) else return
  sentence = @rng.choice(source) else return
  is_there = page.any(other => overlaps(sentence.words, other.words + other.before))
  if sentence.words.size < least or is_there { return }
  page.insert(@rng.below(page.size + 1), Sentence {
    ..sentence,
    layout: @layout(),
    before: [],
    is_pasted: true,
  })
}

// Inserts, deletes or replaces up to three words.
fn World.reword(edit self, edit sentence: Sentence) {
  start = @rng.below(sentence.words.size + 1)
  end = min(start + @rng.below(4), sentence.words.size)
  edited = sentence.words[..start] + @new_words(@rng.below(4)) + sentence.words[end..]
  if not sentence.before.is_empty() and is_recognizable(sentence.before, edited, @contribution()) {
    sentence.words = edited
  }
}

type Change = write | reword | delete | move | split | join | lay_out | restore | copy_over

fn World.change(edit self, article: Int, edit page: Page) {
  if page.is_empty() { return @write(edit page) }
  at = @rng.below(page.size)
  change = if @rng.below(3) == 0 { :reword } else { Change.all[@rng.below(Change.all.size)] }
  match change {
    :write => @write(edit page)
    :reword => @reword(edit page[at])
    :delete => _ = page.remove(at)
    :move => {
      end = min(at + 1 + @rng.below(3), page.size)
      (moved, rest) = (copy page[at..end], page[..at] + page[end..])
      to = @rng.below(rest.size + 1)
      page = rest[..to] + moved + rest[to..]
    }
    :split => if page[at].is_untouched() {
      cut = @rng.below(page[at].words.size)
      (head, tail) = (copy page[at].words[..cut], copy page[at].words[cut..])
      if is_distinctive(head) and is_distinctive(tail) {
        page[at] = Sentence { words: tail, layout: page[at].layout }
        page.insert(at, Sentence { words: head, layout: @layout() })
      }
    }
    :join => if at > 0 and page[at - 1].is_untouched() and page[at].is_untouched() {
      tail = page.remove(at)
      page[at - 1] = Sentence { words: page[at - 1].words + tail.words, layout: tail.layout }
    }
    :lay_out => page[at].layout = @layout()
    :restore => @bring(edit page, article, least: 3)
    :copy_over => @bring(edit page, 1 - article, least: 6)
  }
}

data Miscredited { expected: Text, found: Text, before: Text, after: Text }

// Returns the words that a reader is shown, with the origins that they're told.
fn World.as_read(self, title: Str, edition: Int) -> List<ModelWord> {
  views.of_passages(@wiki.state.redacted(title, edition), _ => "ann").flat_map(view => {
    origin = view.contribution else return List<ModelWord>()
    words.split(view.text).map(word => ModelWord { spelling: word.key, origin })
  })
}

fn World.publish(edit self, article: Int, take page: Page) {
  text = spelled(page)
  @wiki.publish(titles[article], text)
  found = @as_read(titles[article], @editions[article].size + 1)
  expect found.map(word => word.spelling) == words_of(page).map(word => word.spelling)
  @settle_doubts(article, edit page, found)
  if found != words_of(page) {
    fail Miscredited {
      expected: shown(words_of(page)),
      found: shown(found),
      before: spelled(@editions[article].last() else []),
      after: text,
    }
  }

  for edit sentence in page {
    (sentence.before, sentence.is_pasted) = (copy sentence.words, false)
  }

  @editions[article].push(page)
}

fn shown(sentence: [ModelWord]) -> Text {
  sentence.map(word => "{word.spelling}:{word.origin}").join(" ")
}

// Takes the origin that was found for a common word, wherever the texts allow that one as well.
fn World.settle_doubts(self, article: Int, edit page: Page, found: [ModelWord]) {
  // These are the words that were deleted from sentences, and those of the sentences that changed.
  trimmed = page.flat_map(sentence => sentence.before.filter(word => {
    count_of(sentence.words, word) < count_of(sentence.before, word)
  }))

  previous = @editions[article].last() else []
  gone = words_of(previous.filter(old => not page.any(sentence => sentence.words == old.words)))

  var start = 0
  for edit sentence in page {
    (before, after) = (copy sentence.before, copy sentence.words)
    traced = found[start..start + after.size]
    for i, word in after {
      other = traced[i]
      if not word.is_common() or word == other { continue }
      is_recounted = not before.is_empty() and count_of(after, word) != count_of(before, word)
      is_added = is_recounted or word.origin == @contribution()

      // An edit added or deleted its twin, or took one like it out of another sentence.
      is_twin = is_recounted and ((before + after).has(other) or gone.has(other))
      is_moved = (is_recounted or before.is_empty()) and trimmed.has(other)

      // It was added where it had been before. What stands around a fresh sentence is no evidence,
      // unless the sentence also has a word that the same writer lost from an edited one.
      is_vouched = traced.any(it => it != other and it.origin == other.origin and trimmed.has(it))
      is_back = if after.all(it => it.origin == @contribution()) {
        @finishes_passage(traced, i) or (is_vouched and @finishes_passage(found, start + i))
      } else {
        is_added
          and (@is_put_back(article, found, start + i) or @finishes_passage(found, start + i))
      }

      // Its sentence has another version, in which someone else wrote the same word.
      is_other_version = (before.is_empty() and @was_published(traced))
        or (sentence.is_pasted and @finishes_passage(traced, i))
        or (sentence.is_pasted and overlaps(after, gone) and gone.has(other))

      // Four common words in a row were drawn twice, and so look like a phrase that was moved.
      is_phrase = word.origin == @contribution() and has_stood_in(gone, traced, i, size: 4)

      if is_twin or is_moved or is_back or is_other_version or is_phrase {
        sentence.words[i].origin = other.origin
      }
    }

    start += after.size
  }
}

fn World.was_published(self, sentence: [ModelWord]) -> Bool {
  (@editions[0] + @editions[1]).any(page => page.any(earlier => earlier.words == sentence))
}

// Returns whether the word has stood beside one of these neighbors before, with this origin.
fn World.is_put_back(self, article: Int, text: [ModelWord], at: Int) -> Bool {
  for page in @editions[article] {
    earlier = words_of(page)
    for place, word in earlier {
      if word == text[at]
          and [-1, 1].any(
            side => earlier.get(place + side)?.spelling == text.get(at + side)?.spelling
          ) {
        return true
      }
    }
  }

  false
}

// Returns whether the word had this origin when six words around it were published before.
fn World.finishes_passage(self, text: [ModelWord], at: Int) -> Bool {
  (@editions[0] + @editions[1]).any(page => has_stood_in(words_of(page), text, at, size: 6))
}

// Returns whether `earlier` has the word with this origin, among the same `size` words in a row.
fn has_stood_in(earlier: [ModelWord], text: [ModelWord], at: Int, size: Int) -> Bool {
  for place, word in earlier {
    if word != text[at] { continue }
    for offset in 0..size {
      run = spellings(text, at - offset, size)
      if run is not none and run == spellings(earlier, place - offset, size) { return true }
    }
  }

  false
}

fn spellings(text: [ModelWord], start: Int, size: Int) -> List<Text>? {
  if start < 0 or start + size > text.size { return none }
  text[start..start + size].map(word => word.spelling)
}

fn words_of(page: Page) -> List<ModelWord> { page.flat_map(sentence => sentence.words) }

fn edited_world(seed: u64) -> World {
  var world = World { rng: random.new(seed), wiki: Wiki() }
  for article in 0..2 {
    var page = Page()
    for _ in 0..5 { world.write(edit page) }
    world.publish(article, page)
  }

  for _ in 0..12 {
    article = world.rng.below(2)
    var page = copy world.editions[article].last() else []
    for _ in 0..2 + world.rng.below(7) { world.change(article, edit page) }
    world.publish(article, page)
  }

  world
}

test "every word has its true origin after several changes at once" (seed: u64) {
  _ = edited_world(seed)
}

// The first joins two sentences. In the second a kept phrase runs on into a pasted sentence, and in
// the others a fresh sentence has words that an old one lost.
test "every word has its true origin in the rare histories that a long search has found" {
  _ = edited_world(
    each(
      13218510684147572736,
      62713371813083,
      10790827957735923531,
      5873618535755880878,
      158913789950,
    )
  )
}

fn World.flag_any(edit self) -> Int {
  id = 1 + @rng.below(@contribution() - 1)
  @wiki.flag(id)
  id
}

test "flags hide and remove just their own words, and the article can be edited after" (seed: u64) {
  var world = edited_world(seed)
  flagged = [world.flag_any(), world.flag_any()]
  for article, title in titles {
    var others = List<ModelWord>()
    for index, page in world.editions[article] {
      others = words_of(page).filter(word => not flagged.has(word.origin))
      expect world.as_read(title, index + 1) == others
    }

    removal = world.wiki.state.removal_draft(title)
    expect (removal is none) == (others == words_of(world.editions[article].last() else []))
    if removal is some(id) { world.wiki.publish_draft(id) }

    latest = world.wiki.state.latest(title)
    expect world.as_read(title, latest) == others
    text = views.whole_text(world.wiki.state.redacted(title, latest))
    expect not text.contains("[…]")

    world.wiki.publish(title, "{text}\nAfterword")
    expect world.as_read(title, latest + 1)[..others.size] == others
  }
}

// The first contribution wrote five sentences. Those that are as it wrote them show whether each
// "the" was followed, and the words that it only wrote once show that of the others.
test "a flag on one sentence hides all of it and none of its neighbors, wherever they go" (
  seed: u64,
) {
  var world = edited_world(seed)
  written = world.editions[0][0].map(sentence => sentence.words)
  chosen = written[world.rng.below(written.size)]
  lists = Quotations { only: [chosen.map(word => word.spelling).join(" ")] }
  world.wiki.flag(1, lists)

  all_written = written.flat_map(sentence => sentence)
  passages =
    List.filled_by(all_written.size - 5, at => all_written[at..at + 6].map(it => it.spelling))
  has_repeat = Set.of(passages).size < passages.size
  for article, title in titles {
    for index, page in world.editions[article] {
      hidden = world.wiki.state.parts(title, index + 1)
        .flat_map(part => { words.split(part.passage.text).map(_ => part.is_suppressed) })

      var at = 0
      for sentence in page {
        is_as_written = written.has(sentence.words) and not has_repeat
        for word in sentence.words {
          if word.origin != 1 or not word.is_common() {
            expect hidden[at] == chosen.has(word)
          } else if is_as_written {
            expect hidden[at] == (sentence.words == chosen)
          }

          at += 1
        }
      }
    }
  }
}

test "a suppressed sentence doesn't come back by way of a padded copy" (seed: u64) {
  var world = edited_world(seed)
  flagged = world.flag_any()
  for index, sentence in (world.editions[0] + world.editions[1]).flat_map(page => page) {
    is_theirs = sentence.words.any(word => word.origin == flagged and not word.is_common())
    if sentence.words.size < 6 or not is_theirs { continue }

    (title, plain) = ("copy {index}", sentence.words.map(word => word.spelling))
    world.wiki.publish(title, plain.join(" zz{index} "))
    expect world.wiki.publish(title, "Look {plain.join(" ")}") fails error.Error { status: 409, .. }
  }
}

test "words that were saved without places get those that they'd have been given today" (
  seed: u64,
) {
  var world = edited_world(seed)
  _ = world.flag_any()
  for title in titles {
    if world.wiki.state.removal_draft(title) is some(id) { world.wiki.publish_draft(id) }
  }

  upgraded = upgrade.reopened(world.wiki.state)
  for made in world.wiki.state.contributions.all().values() {
    expect upgraded.pieces(made.article, made.edition)
      == world.wiki.state.pieces(made.article, made.edition)
  }
}
