// Compares publishing and suppression with a model in which no word is ever written twice. A word
// is spelled with the number of the contribution that wrote it, so its true origin is plain to see.
import error
import ./paging { Wanted }
import ./quotations { BadQuotation, Quotations }
import ./replies
import ./views { Summary }
import ./wiki { Wiki }

data ModelWord { origin: Int, serial: Int }
type Sentence = List<ModelWord>
type Page = List<Sentence>

data World {
  wiki: Wiki,
  editions: [List<Page>; 2] = [[], []],
  made: List<(Int, Int)> = [],          // each contribution's article and edition
  authors: List<Text> = [],             // and its author
  covered: Map<Int, Set<Int>> = Map(),  // the serial numbers that each flag covers
  words_written: Int = 0,
}

const names = ["a", "b"]

// They take turns. A removal is by "root", who flags.
const writers = ["ann", "bo"]

// Some words in a row of a contribution's edition.
data Stretch { start: u8, size: u8 }

// Each number picks among whatever there is.
type Action =
  | write_sentence(at: u8, size: u8)
  | insert_word(sentence: u8, at: u8)
  | replace_word(sentence: u8, at: u8)
  | delete_word(sentence: u8, at: u8)
  | delete_sentence(u8)
  | move_sentence(from: u8, to: u8)
  | restore_sentence(edition: u8, sentence: u8, at: u8)
  | copy_sentence(edition: u8, sentence: u8, at: u8)
  | revert(u8)
  | blank
  | toggle_flag(u8)
  | flag_part(contribution: u8, only: Stretch?, except: Stretch?)
  | publish_removal

fn spelled(page: Page) -> Text {
  page
    .map(sentence => sentence.map(word => "w{word.origin}x{word.serial}").join(" ") + ".")
    .join(" ")
}

fn World.published(self) -> Int { @editions[0].size + @editions[1].size }

fn World.new_word(edit self) -> ModelWord {
  @words_written += 1
  ModelWord { origin: @published() + 1, serial: @words_written }
}

fn World.visible(self, page: Page) -> Page {
  page
    .map(
      sentence => sentence.filter(
        word => not (@covered.get(word.origin)?.has(word.serial) else false)
      )
    )
    .filter(sentence => not sentence.is_empty())
}

fn World.latest(self, article: Int) -> Page { copy @editions[article].last() else [] }

// Returns none unless the chosen sentence has enough words to be recognized.
fn World.old_sentence(self, article: Int, edition: u8, sentence: u8, least: Int) -> Sentence? {
  page = try @editions[article].get(Int(edition) % max(@editions[article].size, 1))
  found = try page.get(Int(sentence) % max(page.size, 1))
  if found.size >= least { copy found } else { none }
}

// Returns the text that a contributor makes of what readers see, or none if there's nothing to do.
fn World.edited(edit self, article: Int, action: Action) -> Page? {
  var page = @visible(@latest(article))
  (count, places) = (page.size, page.size + 1)
  match action {
    :write_sentence(at, size) => {
      page.insert(Int(at) % places, List.filled_by(Int(size) % 9 + 1, _ => @new_word()))
    }
    :insert_word(sentence, at) if count > 0 => {
      edit chosen = page[Int(sentence) % count]
      chosen.insert(Int(at) % (chosen.size + 1), @new_word())
    }
    :replace_word(sentence, at) if count > 0 => {
      edit chosen = page[Int(sentence) % count]
      chosen[Int(at) % chosen.size] = @new_word()
    }
    :delete_word(sentence, at) if count > 0 => {
      edit chosen = page[Int(sentence) % count]
      _ = chosen.remove(Int(at) % chosen.size)
    }
    :delete_sentence(at) if count > 0 => _ = page.remove(Int(at) % count)
    :move_sentence(from, to) if count > 0 => {
      moved = page.remove(Int(from) % count)
      page.insert(Int(to) % count, moved)
    }
    :restore_sentence(edition, sentence, at) => {
      page.insert(Int(at) % places, try @old_sentence(article, edition, sentence, least: 3))
    }
    :copy_sentence(edition, sentence, at) => {
      page.insert(Int(at) % places, try @old_sentence(1 - article, edition, sentence, least: 6))
    }
    :revert(edition) if not @editions[article].is_empty() => {
      page = copy @editions[article][Int(edition) % @editions[article].size]
    }
    :blank => page.clear()
    else => return none
  }

  page.filter(sentence => not sentence.is_empty())
}

fn World.add_edition(edit self, article: Int, take page: Page, author: Str) {
  @authors.push(author)
  @editions[article].push(page)
  @made.push((article, @editions[article].size))
}

fn stretch_of(text: Sentence, stretch: Stretch) -> Sentence {
  copy text[Int(stretch.start) % max(text.size, 1)..].first_items(1 + Int(stretch.size) % 12)
}

fn World.flag(edit self, id: Int, only: Stretch?, except: Stretch?) {
  (article, number) = @made[id - 1]
  text = @editions[article][number - 1].flat_map(sentence => sentence)
  (named, spared) = (only.map(it => stretch_of(text, it)), except.map(it => stretch_of(text, it)))
  covered =
    (named else text).filter(word => word.origin == id and not (spared?.has(word) else false))

  var lists: Quotations? = none
  if only is not none or except is not none {
    lists = Quotations { only: named.map(it => quoted(it)), except: spared.map(it => quoted(it)) }
    if covered.is_empty() or (spared is some(run) and run.all(word => word.origin != id)) {
      expect @wiki.flag(id, lists) fails BadQuotation(_)
      return
    }
  }

  @covered[id] = Set.of(covered.map(word => word.serial))
  @wiki.flag(id, lists)
}

fn quoted(run: Sentence) -> List<Text> { [spelled([copy run])] }

fn World.take_step(edit self, article: Int, action: Action) {
  if action is :toggle_flag(choice) and @published() > 0 {
    id = Int(choice) % @published() + 1
    if @covered.swap_remove(id) is none { @flag(id, none, none) } else { @wiki.lift_flag(id) }
  } else if action is :flag_part(choice, only, except) and @published() > 0 {
    @flag(Int(choice) % @published() + 1, only, except)
  } else if action is :publish_removal and @wiki.state.removal_draft(names[article]) is some(id) {
    @wiki.publish_draft(id)
    @add_edition(article, @visible(@latest(article)), "root")
  } else if @edited(article, action) is some(page) {
    author = writers[@published() % 2]
    id = @wiki.submit(names[article], spelled(page), author)
    if page == @visible(page) {
      @wiki.publish_draft(id)
      @add_edition(article, page, author)
    } else {
      expect @wiki.publish_draft(id) fails error.Error { status: 409, .. }
    }
  }
}

// Returns each word that a reader sees, with the origin that they're told.
fn World.as_read(self, article: Int, edition: Int) -> List<(Text, Int)> {
  @wiki.state.redacted(names[article], edition).flat_map(part => match part {
    :visible(passage) => words.split(passage.text).map(word => (word.key, passage.origin))
    :hidden(_) => List<(Text, Int)>()
  })
}

fn World.check(self) {
  for article, name in names {
    expect @wiki.state.latest(name) == @editions[article].size
    for index, page in @editions[article] {
      expected = @visible(page).flat_map(sentence => sentence)
      expect @as_read(article, index + 1)
        == expected.map(word => ("w{word.origin}x{word.serial}", word.origin))
    }

    needs_removal = @visible(@latest(article)) != @latest(article)
    expect (@wiki.state.removal_draft(name) is not none) == needs_removal
  }
}

// Returns how many of a contribution's own words can be seen in its edition, and the first twelve
// of their longest run.
fn World.own_words(self, id: Int) -> Summary {
  (article, number) = @made[id - 1]
  page = @editions[article][number - 1]
  (text, as_written) = (page.flat_map(sentence => sentence), spelled(page))
  is_own =
    text.map(word => word.origin == id and not (@covered.get(id)?.has(word.serial) else false))
  var start = 0, size = 0
  for at in 0..text.size {
    length = is_own[at..].find(false) else (text.size - at)
    if length > size { (start, size) = (at, length) }
  }

  excerpt = as_written.words().list()[start..start + min(size, 12)].join(" ")
  Summary { words: is_own.count(it => it), excerpt }
}

fn World.check_lists(self) {
  newest_first = List.filled_by(@made.size, at => @made.size - at)
  for member in ["ann", "bo", "root"] {
    var listed = List<Int>(), from = ""
    loop {
      page = replies.contribution_list(@wiki.state, member, Wanted { from, limit: 3 })
      for entry in page.contributions {
        id = entry.history.value.contribution
        expect entry.title == names[@made[id - 1].0] and entry.summary.value == @own_words(id)
        listed.push(id)
      }

      from = page.next else break
    }

    expect listed == newest_first.filter(id => @authors[id - 1] == member)
  }
}

type ArticleChoice = Int where 0 <= it <= 1
type Steps = List<(ArticleChoice, Action)> where it.size <= 40

test "every word has its true origin, and is shown unless that's suppressed" (steps: Steps) {
  var world = World { wiki: Wiki() }
  for article in [0, 0, 1] { world.take_step(article, :write_sentence(0, 7)) }
  for (article, action) in steps {
    world.take_step(article, action)
    world.check()
  }

  world.check_lists()
}

// Few of those steps name words of the right contribution, so these draw more that do.
test "just the covered words are hidden, as flags on parts of contributions come and go" (
  steps: Steps,
  parts: List<(Stretch, Stretch?)>,
) {
  var world = World { wiki: Wiki() }
  for article in [0, 1, 0] { world.take_step(article, :write_sentence(0, 8)) }
  for at, (article, action) in steps {
    world.take_step(article, action)
    if at % 3 == 2 and parts.get(at / 3) is some((only, except)) {
      world.flag(1 + Int(only.size) % 3, only, except)
    }

    world.check()
  }

  world.check_lists()
}
