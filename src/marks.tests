// Plays one history in two encyclopedias. In one of them every draft has footnote marks, which are
// drawn afresh each time. They must make no other difference.
import random { Rng }
import ./credits { Credited, Origin, Piece }
import ./state { Edition, State }
import ./upgrade/upgrade
import ./views
import ./wiki { Wiki }

const marks = ["[1]", "[27]", "[305]", "[a]", "[z]", "[note 3]", "[note 120]", "[citation needed]"]
const punctuation = [".", ".", ".", ",", "?\"", ")", ").", "。", " ?", " »"]
const common = ["the", "a", "note", "1", "東", "京"]
const titles = ["a", "b"]

data Token { spelling: Text, punctuation: Text, ends_line: Bool }
type Page = List<Token>

fn new_token(edit rng: Rng) -> Token {
  Token {
    spelling: if rng.below(3) == 0 { common[rng.below(common.size)] } else { "w{rng.below(999)}" },
    punctuation: if rng.below(4) == 0 { punctuation[rng.below(punctuation.size)] } else { "" },
    ends_line: rng.below(20) == 0,
  }
}

fn some_marks(edit rng: Rng) -> Text {
  List.filled_by(max(rng.below(6) - 3, 0), _ => marks[rng.below(marks.size)]).join("")
}

fn spelled(page: Page, edit rng: Rng) -> Text {
  var text = ""
  for at, token in page {
    text.add("{token.spelling}{some_marks(edit rng)}{token.punctuation}{some_marks(edit rng)}")
    is_unspaced = page[at..].first_items(2).any(it => not it.spelling.bytes.is_ascii())
      and not token.punctuation.contains(" ")
    text.add(if token.ends_line { "\n" } else if is_unspaced { "" } else { " " })
  }

  text
}

fn unmarked(marked: Str) -> Text {
  var text = copy marked
  for mark in marks { text = text.replace(mark, "") }
  text
}

// Takes a few words out of a recent page. In their place go new ones, or a run of any earlier page.
fn edited(history: [Page], edit rng: Rng) -> Page {
  page = copy rng.choice(history.last_items(3)) else []
  start = rng.below(page.size + 1)
  end = min(start + rng.below(8), page.size)
  source = copy rng.choice(history) else []
  middle = match rng.below(4) {
    0 => return source
    1 => copy source[rng.below(source.size + 1)..].first_items(rng.below(12))
    else => List.filled_by(rng.below(12), _ => new_token(edit rng))
  }

  page[..start] + middle + page[end..]
}

// Returns false if the article has no removal draft, or that's refused.
fn remove_suppressed(edit wiki: Wiki, title: Str) -> Bool {
  id = wiki.state.removal_draft(title) else return false
  wiki.try_publish_draft(id)
}

// Returns the latest edition's passages and authors. Only whole marks are left out, so any piece of
// one shows.
fn as_read(wiki: Wiki, title: Str) -> (List<(Text, Int?)>, List<views.Author>) {
  edition = wiki.state.redacted(title, wiki.state.latest(title))
  passages = views.of_passages(edition, origin => "{origin}")
  authors = views.authors(edition, origin => "{origin}")
  (passages.map(it => (unmarked(it.text), it.contribution)), authors)
}

data Twins { rng: Rng, plain: Wiki, marked: Wiki, history: List<Page> = [] }

fn Twins.new(seed: u64) -> Twins {
  Twins { rng: random.new(seed), plain: Wiki(), marked: Wiki() }
}

// Flags a contribution, or tries to publish a removal or an edit. Returns whether it published one.
fn Twins.take_step(edit self, title: Str) -> Bool {
  published = @plain.state.contributions.size()
  match @rng.below(10) {
    0 if published > 0 => {
      id = 1 + @rng.below(published)
      @plain.flag(id)
      @marked.flag(id)
    }
    1 | 2 => expect remove_suppressed(edit @marked, title) == remove_suppressed(edit @plain, title)
    else => {
      page = edited(@history, edit @rng)
      text = spelled(page, edit @rng)
      is_published = @plain.try_publish(title, unmarked(text))
      expect @marked.try_publish(title, text) == is_published
      if is_published { @history.push(page) }
    }
  }

  @plain.state.contributions.size() > published
}

test "marks change no credit, no refusal, and nothing that's hidden or removed" (seed: u64) {
  var twins = Twins(seed)
  for _ in 0..30 {
    _ = twins.take_step(titles[twins.rng.below(2)])
    for title in titles {
      expect as_read(twins.marked, title) == as_read(twins.plain, title)
    }
  }
}

// Returns the data as format 2, which took marks for words, could have left it. Any piece of a mark
// may be anyone's, and nothing that it remembered is of use.
fn as_format_2(state: State, edit rng: Rng) -> State {
  var saved = State.new()
  (saved.drafts, saved.articles) = (copy state.drafts, copy state.articles)
  (saved.contributions, saved.flags) = (copy state.contributions, copy state.flags)
  for (id, contribution) in state.contributions.all().to_list() {
    text = Credited.of(state.pieces(contribution.article, contribution.edition))
    var pieces = List<Piece>()
    for at, word in text.words {
      for index, piece in word.text
          .replace("[", "[|")
          .replace("note 3", "note |3")
          .split('|')
          .list() {
        origin = if index == 0 { text.origins[at].contribution } else { 1 + rng.below(id) }
        pieces.push(Piece { text: piece, origin: Origin(origin) })
      }
    }

    edition = Edition { draft: "", contribution: id, passages: credits.passages_of(pieces) }
    saved.add_edition(contribution.article, contribution.edition, edition)
  }

  saved
}

test "marks that formats 1 and 2 took for words change no credit, refusal or removal" (seed: u64) {
  var twins = Twins(seed)
  for _ in 0..15 { _ = twins.take_step(titles[twins.rng.below(2)]) }
  twins.marked.state = as_format_2(twins.marked.state, edit twins.rng)
  upgrade.finish(edit twins.marked.state)

  // Old editions show their passages as they were saved, so only their authors can be compared.
  if twins.plain.state.flags.size() == 0 {
    for title in titles {
      expect as_read(twins.marked, title).1 == as_read(twins.plain, title).1
    }
  }

  for _ in 0..15 {
    title = titles[twins.rng.below(2)]
    if twins.take_step(title) {
      expect as_read(twins.marked, title) == as_read(twins.plain, title)
    }
  }
}
