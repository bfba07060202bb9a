// Brings data that was saved in an older format up to date. This folder has the code that only such
// data needs.
//
// The formats are numbered as in saved/, whose 0008 only records that two types changed files.
// test/format-N has real data in formats 2 to 5, and scenes/formats.tests opens it.
//
//   Formats  How they differ from today's format, 7    What serves them
//   1 to 5   The memory has other rules and names.     `catch_up` fills it again.
//   1 to 5   Signs are punctuation, and a bullet or    retracing.stet divides and traces each
//            the like is the previous word's.          edition again, and editions.stet saves it.
//   1 to 5   A draft has no `hidden`.                  It's read as empty.
//   4 and 5  Signs have no places, and are in no       late_places.stet and sign_scopes.stet
//            flag's scope.                             give them both.
//   1 to 4   There's no index by author.               The store builds it.
//   1 to 3   No word has a place.                      `retracing.find_places` finds most.
//   1 and 2  Footnote marks are words, so parts of     cut_marks.stet puts it together again,
//            one may have different credits.           each time that it's needed.
//
// Format 6 was a step toward 7 that was never released. 1 differs from 2 only in its memory's keys.
//
// Two things outlast an upgrade, so everyday code allows for them: a cut-up mark, and a word with a
// late place or with none.
import server/rules
import server/saved_state { Tx }
import ../state { database, State }
import ../suppression
import ./retracing

// Call this before anything is read or traced. Each change saves how far it got, so a start that's
// interrupted loses no work.
pub fn run() {
  while not database.state().is_all_remembered() {
    database.change(rules.no_caller(), (state, tx) => {
      tx.allow_when_full()
      catch_up(edit state, edit tx)
    })
  }
}

// One change remembers about this many words, or one edition if that has more.
const words_per_change = 10_000

// Divides the next few editions that the memory hasn't seen into today's words, and remembers them.
fn catch_up(edit state: State, edit tx: Tx) {
  claim state.memory.extends((old state).memory)
  claim if (old state).is_all_remembered() { identical(state, old state) }

  if state.is_all_remembered() { return }
  var word_count = 0
  while word_count < words_per_change {
    id = state.memory.latest + 1
    contribution = state.contributions.get(id) else return
    (article, number) = (contribution.article, contribution.edition)
    previous = state.credited(article, number - 1)
    state.divide_again(article, number, retracing.pieces_for(state, id, contribution, previous))

    // A sign may now be a flagged contribution's, or no longer be.
    edition = state.credited(article, number)
    state.scopes.cover_signs(id, edition)
    if state.latest(article) == number { recheck_removal(edit state, edit tx, article) }

    state.memory.record(id, article, previous, edition)
    word_count += 1 + previous.words.size + edition.words.size
  }
}

// Nobody is flagging now, so a new removal draft names an administrator who did.
fn recheck_removal(edit state: State, edit tx: Tx, key: Str) {
  article = state.articles.get(key) else panic("the caller has found the article")
  id = article.origins.first_where(id => state.covers_any(id, key, article.latest))
    else return suppression.drop_removal_draft(edit state, key)
  raised = state.flags.get(id) else panic("only a flag covers words")
  suppression.update_removal_draft(edit state, edit tx, raised, key)
}
