// An encyclopedia that traces each published word to the contribution that it came from.
//
// What must never happen, and what stops it (README.md's Limits give the known exceptions):
// - A word has no origin, or two. `credits.Passage` can't hold one, and `State.rules` checks that
//   each origin is a contribution.
// - Moved, copied or restored words change hands. tracing.stet decides that, and publishing.tests
//   and prose.tests compare it with models.
// - Reordering a sentence takes its credit. `Edit.match_reordered` keeps it, and tracing.tests
//   draws shuffled sentences.
// - Fresh text is refused, hidden or cut for a few words that it shares by chance. sentences.stet,
//   edits.stet and `Memory.cut_at` have the rules, and overlap.tests tries them on honest sentences
//   and on real copies.
// - A name is taken for a copied passage. `Word.length` counts a character as part of a word,
//   `memory.passage_spans` has the claims, and overlap.tests draws copies in each script.
// - A footnote mark changes a credit, a refusal or a removal. marks.stet makes it punctuation,
//   and marks.tests plays histories with marks and without.
// - A sign that stands alone is counted, hidden or removed as part of someone else's word.
//   signs.stet makes it a word, and signs.tests draws lines of signs by several writers.
// - A suppressed word is shown. `State.redacted` has the claims, readers' routes have no other way
//   to an edition's text, and secrecy.stet proves that their replies don't depend on such a word.
// - A member's list has someone else's contribution or words, or misses one of theirs.
//   `replies.contribution_list`, `views.summary` and visible.stet have the claims, and
//   publishing.tests compares it with a model.
// - A flag covers a word that it should spare, or spares one that it should cover. Each word has a
//   `credits.Origin`, quotations.stet finds those that are named, and `suppression.flag` has the
//   claim. publishing.tests and prose.tests draw flags on parts of contributions.
// - A flag's quotations reach anyone but an administrator. package.stet lets only flags.stet read
//   them.
// - A suppressed word is published again. `State.rules` refuses that, and reassembly.stet finds a
//   passage that was put together from other words.
// - A suppressed word is left in an article with no removal draft. validity.stet rules that out.
// - A removal takes out or alters any other word. `removal.without` has the claims.
// - Hiding or removing words joins lines, or takes a bullet, a heading's marks or a table's bars.
//   gaps.stet decides what stays, seams.stet closes the gaps, and lines.tests compares both hiding
//   and removal with a model.
// - Someone publishes or flags without the role, rewrites history or overwrites a newer edition.
//   `State.rules` refuses those too.
// - An upgrade changes an edition's text or a word's credit. `State.rules` refuses the first, and
//   upgrade/upgrade.tests opens drawn histories as older formats would have saved them.
// - A draft deletes visible words that were hidden when it was submitted. unseen_words.stet finds
//   them, `publishing.publish` has the claim, and scenes/unseen_words.tests draws flags that change
//   meanwhile.

import cores
import settings
import system
import server/auth
import server/config
import server/http
import server/members
import server/saved_state
import ./access
import ./accounts
import ./articles
import ./drafts
import ./flags
import ./review
import ./secrecy
import ./state { database }
import ./upgrade/upgrade

fn add_routes(edit router: http.Router<Text>) {
  accounts.add_routes(edit router)
  articles.add_routes(edit router)
  drafts.add_routes(edit router)
  flags.add_routes(edit router)
  review.add_routes(edit router)
  router.health("/healthz", () => true)
}

fn sign_in(request: http.SignInRequest) -> auth.SignIn<Text> {
  members.identify_caller(request, database.members())
}

// HOSTS lists the names that the server answers to, and DATA is the folder for its data.
fn main() {
  system.private_file_modes()  // so that this machine's other users can't read what it saves
  host = settings.host("HOST") else "127.0.0.1"
  port = settings.port("PORT") else 8080

  http_config = http.Config {
    max_body: 65_536,
    staff_role: access.Role.administrator.rank,
    logged_params: ["id"],  // The log shows each write's :id, so it mustn't be a secret.
  }

  // Check the settings first, since opening the data may upgrade it, and that can't be undone.
  http_config.validate(host)
  with saved_state.Store = database.open() {
    upgrade.run()
    members.add_admin_from_env("ADMIN_NAME", "ADMIN_PASSWORD", database, access.founder_rank)
    cores.each(config.core_count(port), _ => {
      http.serve(
        host,
        port,
        http_config,
        sign_in,
        http.coded_errors,
        add_routes,
        store: database.upkeep(),
      )
    })
  }
}
