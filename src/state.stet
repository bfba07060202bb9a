// The stored data, and the rules that every change to it has to follow.
part upgrade/editions, validity

import server/saved_state { Tx }
import server/store
import ./credits { ContributionId, Credited, Origin, Passage, Piece }
import ./memory { Memory }
import ./places { Layout, Run }
import ./redaction { Part, Shown }
import ./removal
import ./scopes { Scopes }
import ./titles { Title }
import ./upgrade/cut_marks { with_whole_marks }
import ./words { Word }

pub const max_text_bytes = 200_000
pub const max_drafts_per_member = 100

pub type ArticleText = Text where it.size <= max_text_bytes
pub type Note = Text where it.char_count() <= 1_000

// A removal has no text of its own. It takes out whatever is suppressed when it's published.
pub type Kind = revision | removal

// A removal is `:obsolete` once its article has no suppressed words left for it to take out.
pub type Status = open | published(ContributionId) | rejected(Note) | obsolete

// A proposed next edition of an article. `base` is the edition that it was written against, or 0
// for a new article. `hidden` has the origins of that edition's words that couldn't be seen when it
// was submitted.
pub data Draft {
  author_id: Text,
  author: Text,
  title: Title,
  base: Size,
  text: ArticleText,
  note: Note,
  submitted_at: Moment,
  kind: Kind = :revision,
  status: Status = :open,
  hidden: List<Run> = [],
}

pub fn Draft.is_withdrawable(self) -> Bool { @kind is :revision and @status is not :published(_) }

pub data DraftIndexes {
  author: store.Index<Text>,
  unpublished: store.Index<Text>,
  open: store.Index<Moment>,
}

pub DraftIndexes is store.Indexes<Text, Draft> {
  fn add_keys(edit self, _id: Text, draft: Draft) {
    @author.add(draft.author_id)
    if draft.status is :open { @open.add(draft.submitted_at) }
    if draft.is_withdrawable() { @unpublished.add(draft.author_id) }
  }
}

// A published draft, which is what a word's origin names. Each one made one edition.
pub data Contribution {
  article: Text,
  edition: Int,
  author: Text,
  reviewer_id: Text,
  published_at: Moment,
}

pub data ContributionIndexes { article: store.Index<Text>, author: store.Index<Text> }

pub ContributionIndexes is store.Indexes<ContributionId, Contribution> {
  fn add_keys(edit self, _id: ContributionId, contribution: Contribution) {
    @article.add(contribution.article)
    @author.add(contribution.author)
  }
}

pub data Edition { draft: Text, contribution: ContributionId, passages: List<Passage> }
pub Edition is store.Row { removed = ["fingerprint"] }

// Its editions are numbered from 1 to `latest`, and `origins` are the contributions that have words
// in that one. It has an open `removal_draft` for as long as any of its words is suppressed.
pub data Article {
  title: Title,
  latest: Size,
  origins: List<ContributionId>,
  removal_draft: Text? = none,
}

pub data ArticleIndexes { origin: store.Index<ContributionId> }

pub ArticleIndexes is store.Indexes<Text, Article> {
  fn add_keys(edit self, _key: Text, article: Article) {
    claim every id: Int {
      @origin.has(id) == ((old @origin).has(id) or article.origins.has(id))
    }

    for origin in article.origins { @origin.add(origin) }
  }
}

// A contribution's words are suppressed for as long as it has one of these, unless its scope spares
// them.
pub data Flag { administrator: Text, reason: Note, flagged_at: Moment }

// Articles go by `titles.key`. Layouts are apart from editions, since formats 1 to 3 saved editions
// without them.
pub type State {
  pub drafts: store.Table<Text, Draft, store.InMemory, DraftIndexes> = store.Table(),
  pub articles: store.Table<Text, Article, store.InMemory, ArticleIndexes> = store.Table(),
  pub contributions: store.Table<ContributionId, Contribution, store.InMemory, ContributionIndexes> =
    store.Table(),
  editions: store.Table<(Text, Int), Edition> = store.Table(),
  layouts: store.Table<(Text, Int), Layout> = store.Table(),
  pub flags: store.Table<ContributionId, Flag> = store.Table(),
  pub scopes: Scopes = Scopes.new(),
  pub memory: Memory = Memory.new(),
}

pub State is store.Tables

pub fn State.new() -> State { State {} }

pub const database = saved_state.Database<State>.new()

// Returns 0 for an article that doesn't exist yet.
pub fn State.latest(self, article: Str) -> Size { @articles.get(article)?.latest else 0 }

pub fn State.removal_draft(self, article: Str) -> Text? { @articles.get(article)?.removal_draft }

pub fn State.next_contribution(self) -> ContributionId { @contributions.size() + 1 }

pub fn State.is_all_remembered(self) -> Bool { @memory.latest == @contributions.size() }

pub fn State.author_of(self, origin: ContributionId) -> Text {
  @contributions.get(origin)?.author else panic("every origin is a recorded contribution")
}

pub fn State.is_suppressed(self, origin: Origin) -> Bool {
  @flags.has(origin.contribution) and @scopes.covers(origin)
}

// Returns whether a flag on `id`, which is one of this edition's origins, covers any word of it.
pub fn State.covers_any(self, id: ContributionId, article: Str, number: Int) -> Bool {
  claim result != @spares_all(id, (article, number))

  @flags.has(id)
    and (not @scopes.has(id)
      or @layout(article, number).runs
        .any(run => run.contribution == id and @scopes.covers_any(run)))
}

pub fn State.needs_removal(self, key: Str, article: Article) -> Bool {
  article.origins.any(id => @covers_any(id, key, article.latest))
}

// Returns an edition as readers may see it.
pub fn State.redacted(self, article: Str, number: Int) -> List<Shown> {
  // Nothing suppressed is shown. Everything else is, in its place and with its recorded origin.
  claim {
    parts = @parts(article, number)
    result.size == parts.size and every at, part in parts {
      if part.is_suppressed {
        result[at] is :hidden(_)
      } else {
        result[at] == :visible(part.passage)
      }
    }
  }

  claim if number == 0 { result.is_empty() } else { @editions.row((article, number)) is not none }

  redaction.redact(@parts(article, number))
}

// Returns an edition's passages, split wherever suppressed words begin or end.
pub fn State.parts(self, article: Str, number: Int) -> List<Part> {
  claim if number != 0 and @editions.row((article, number)) is some(edition) {
    redaction.signed_parts(result) == credits.signed(edition.passages)
  }

  // A flag with no quotations suppresses all of its contribution.
  claim every part in result {
    @scopes.has(part.passage.origin) or part.is_suppressed == @flags.has(part.passage.origin)
  }

  // Where one has them, each byte goes by its own word.
  claim if @unredacted(article, number).any(passage => @scopes.has(passage.origin)) {
    redaction.verdicts(result) == @pieces(article, number).flat_map(piece => {
      redaction.for_each_byte(piece.text.bytes, @is_suppressed(piece.origin))
    })
  }

  passages = @unredacted(article, number)

  // Only a flag with quotations needs the words' places.
  has_scope = passages.any(passage => @scopes.has(passage.origin))
  pieces = if has_scope { @pieces(article, number) } else { credits.unplaced(passages) }
  redaction.parts_of(pieces, origin => @is_suppressed(origin))
}

// The two may have any drafts, memory and quotations, and any text in place of each suppressed
// part, if it has the same mask.
pub spec fn State.differs_only_in_secrets(self, other: State) -> Bool {
  identical(@articles, other.articles)
    and identical(@contributions, other.contributions)
    and identical(@flags, other.flags)
    and every article: Text, number: Int {
      if @editions.row((article, number)) is not none
          and other.editions.row((article, number)) is not none {
        look_alike(@parts(article, number), other.parts(article, number))
      }
    }
}

spec fn look_alike(ours: [Part], theirs: [Part]) -> Bool {
  ours.size == theirs.size
    and redaction.masks_of(ours) == redaction.masks_of(theirs)
    and every at, part in ours {
      if part.is_suppressed { theirs[at].is_suppressed } else { part == theirs[at] }
    }
}

pub fn State.without_suppressed(self, article: Str, number: Int) -> List<Piece> {
  claim every piece in result { not @is_suppressed(piece.origin) }
  claim {
    others = with_whole_marks(@pieces(article, number)).filter(it => not @is_suppressed(it.origin))
    result.size == others.size and every at, piece in others {
      result[at].origin == piece.origin and removal.is_intact(piece.text, result[at].text)
    }
  }

  pieces = with_whole_marks(@pieces(article, number))
  removal.without(pieces, origin => @is_suppressed(origin))
}

pub fn State.redact(self, pieces: [Piece]) -> List<Shown> {
  redaction.redact(redaction.parts_of(pieces, origin => @is_suppressed(origin)))
}

// Edition 0 is the empty text that an article starts from.
pub fn State.unredacted(self, article: Str, number: Int) -> List<Passage> {
  if number == 0 { return [] }
  @editions.get((article, number))?.passages else panic("editions up to the latest are kept")
}

// The same, word by word.
pub fn State.pieces(self, article: Str, number: Int) -> List<Piece> {
  claim if number != 0 and @editions.row((article, number)) is some(edition) {
    credits.signed_pieces(result) == credits.signed(edition.passages)
  }

  if number == 0 { return [] }
  @layout(article, number).divide(@unredacted(article, number))
}

fn State.layout(self, article: Str, number: Int) -> Layout {
  @layouts.get((article, number)) else panic("editions get layouts before they're served")
}

// The same, in the form that's traced.
pub fn State.credited(self, article: Str, number: Int) -> Credited {
  if number == 0 { return Credited.of([]) }

  // It's quicker to split the text all at once, which only fails if a mark is cut up or the like.
  (layout, passages) = (@layout(article, number), @unredacted(article, number))
  split = words.split(credits.text_of(passages))
  if split.map(word => word.text.size) == layout.sizes {
    return Credited { words: split, origins: places.unpack(layout.runs) }
  }

  Credited.of(with_whole_marks(layout.divide(passages)))
}

// Returns the article's last edition that had just these words, if one did.
pub fn State.edition_with(self, article: Str, text: [Word]) -> List<Credited> {
  id = @memory.recall_edition(article, text) else return []
  earlier = @contributions.get(id) else panic("contributions are never removed")
  [@credited(article, earlier.edition)]
}

pub fn State.is_removal(self, article: Str, number: Int) -> Bool {
  edition = @editions.get((article, number)) else panic("editions up to the latest are kept")
  @drafts.get(edition.draft)?.kind is some(:removal)
}

pub fn State.add_layout(edit self, article: Str, number: Int, take layout: Layout) {
  @layouts.insert((article, number), layout)
}

pub fn State.add_edition(edit self, article: Str, number: Int, take edition: Edition) {
  @editions.insert((article, number), edition)
}

// Returns whether no word of an edition is suppressed.
fn State.is_clean(self, article: Str, number: Int, passages: [Passage]) -> Bool {
  claim result == every passage in passages { @spares_all(passage.origin, (article, number)) }

  Set.of(passages.map(passage => passage.origin))
    .keys()
    .all(id => not @covers_any(id, article, number))
}

fn State.has_open_removal(self, article: Article) -> Bool {
  article.removal_draft is some(id)
    and @drafts.get(id) is some(draft)
    and draft.is_open_removal_of(article)
}

fn Draft.is_open_removal_of(self, article: Article) -> Bool {
  @kind is :removal and @status is :open and @title == article.title and @base == article.latest
}

fn are_origins_of(origins: [ContributionId], passages: [Passage]) -> Bool {
  claim result
    == (passages.all(passage => origins.has(passage.origin))
      and origins.all(origin => passages.any(passage => passage.origin == origin)))

  Set.of(origins) == Set.of(passages.map(passage => passage.origin))
}

// A change to a flag, to an article or to its removal draft could each break this.
fn State.has_removals_since(self, before: State) -> Bool {
  var reflagged = @scopes.changed_from(before.scopes)
  _ = @flags.all_changes(before.flags, (id, _, _) => {
    reflagged.add(id)
    true
  })

  covers_flags = reflagged.all(id => {
    not @flags.has(id)
      or @articles.all_with_key(it => it.origin, id).to_list().all(((key, article)) => {
        @has_open_removal(article) or not @covers_any(id, key, article.latest)
      })
  })

  covers_articles = @articles.all_changes(before.articles, (key, _, row) => {
    row is some(article) and (@has_open_removal(article) or not @needs_removal(key, article))
  })

  keeps_removals = @drafts.all_changes(before.drafts, (id, old_draft, _) => {
    if old_draft is some(draft) {
      @removal_draft(titles.key(draft.title)) != some(id)
    } else {
      true
    }
  })

  covers_flags and covers_articles and keeps_removals
}

fn State.has_origins_since(self, before: State) -> Bool {
  @editions.all_changes(before.editions, (key, _, edition) => {
    edition is some(new)
      and new.passages.all(passage => @contributions.has(passage.origin))
      and @layouts.has(key)
  })
}

pub State is saved_state.Stored {
  keeps_members = true

  fn rules(before: State, after: State, edit tx: Tx) {
    // A new table won't compile until it's listed here.
    State {
      drafts: _,
      articles: _,
      contributions: _,
      editions: _,
      layouts: _,
      flags: _,
      scopes: _,
      memory: remembered,
    } = after

    // Copies and suppressed text are both recognized by these.
    keeps_passages = remembered.has_every_passage_of(before.memory)
    kept_passages = tx.keeps_rule("a passage keeps the origins that it first had", keeps_passages)
    proved require kept_passages

    // Nothing is served until an upgrade has finished, and the store never needs one again.
    if before.is_all_remembered() {
      proved require after.is_all_remembered()

      history_rules(before, after, edit tx)
      edition_rules(before, after, edit tx)
      flag_rules(before, after, edit tx)
      draft_rules(before, after, edit tx)
    } else {
      tx.guard_rule("an upgrade keeps every edition's text", after.is_upgrade_of(before))
    }

    tx.guard_rule("every word's origin is a recorded contribution", after.has_origins_since(before))
    tx.guard_rule(
      "a flag leaves a removal draft wherever its words survive",
      after.has_removals_since(before),
    )

    // The same is proved of all the articles at once, in validity.stet.
    if before.is_all_remembered() and not tx.skips_proof {
      proved require if before.is_valid() { after.is_valid() }
    }
  }
}

fn history_rules(before: State, after: State, edit tx: Tx) {
  is_history_fixed = after.editions.all_old_rows(before.editions, _ => false)
    and after.layouts.all_old_rows(before.layouts, _ => false)
    and after.contributions.all_old_rows(before.contributions, _ => false)
    and after.articles.all_changes(before.articles, (key, _, article) => {
      article is some(new) and new.latest >= before.latest(key)
    })

  kept_is_history_fixed = tx.keeps_rule("history is never rewritten", is_history_fixed)
  proved require kept_is_history_fixed

  // The ranks are written out, so that a slip in `access.Role` can't weaken these rules too.
  is_reviewed = tx.role >= 1
    or (after.editions.all_changes(before.editions, (_, _, _) => false)
      and after.articles.all_changes(before.articles, (_, _, _) => false))
  kept_is_reviewed = tx.keeps_rule("only a reviewer publishes", is_reviewed)
  proved require kept_is_reviewed

  follows_latest = after.editions.all_changes(before.editions, ((article, number), _, edition) => {
    edition is some(new)
      and before.drafts.get(new.draft) is some(draft)
      and draft.status is :open
      and draft.base == before.latest(article)
      and number == draft.base + 1
      and after.latest(article) == number
  })

  kept_follows_latest =
    tx.keeps_rule("an edition comes from an open draft of the one before it", follows_latest)
  proved require kept_follows_latest
}

fn edition_rules(before: State, after: State, edit tx: Tx) {
  // A flag finds articles by these lists. The editions that they describe never change.
  lists_origins = after.articles.all_changes(before.articles, (key, old_row, new_row) => {
    new_row is some(article)
      and ((old_row is some(was)
          and was.latest == article.latest
          and was.origins == article.origins)
        or (after.editions.get((key, article.latest)) is some(edition)
          and are_origins_of(article.origins, edition.passages)))
  })

  kept_lists_origins =
    tx.keeps_rule("an article lists the origins of its latest edition", lists_origins)
  proved require kept_lists_origins

  is_faithful = after.editions.all_changes(before.editions, (_, _, edition) => {
    edition is some(new)
      and before.drafts.get(new.draft) is some(draft)
      and (draft.kind is :removal or credits.text_of(new.passages) == draft.text)
      and after.contributions.get(new.contribution)?.author == some(draft.author)
  })

  kept_is_faithful = tx.keeps_rule("an edition has its draft's text and author", is_faithful)
  proved require kept_is_faithful
}

fn flag_rules(before: State, after: State, edit tx: Tx) {
  is_clean = after.editions.all_changes(before.editions, ((article, number), _, edition) => {
    edition is some(new) and after.is_clean(article, number, new.passages)
  })

  kept_is_clean = tx.keeps_rule("suppressed words aren't published again", is_clean)
  proved require kept_is_clean

  may_flag = after.flags.all_changes(before.flags, (id, _, flag) => {
    tx.role >= 2 and (flag is none or after.contributions.has(id))
  }) and (tx.role >= 2 or after.scopes.is_unchanged_from(before.scopes))

  kept_may_flag =
    tx.keeps_rule("only an administrator flags, and only what was published", may_flag)
  proved require kept_may_flag
}

fn draft_rules(before: State, after: State, edit tx: Tx) {
  true_author =
    after.drafts.all_new_values(before.drafts, draft => draft.author_id, id => id == tx.user_id)
  tx.guard_rule("a draft belongs to the member who submitted it", true_author)

  draft_count = after.drafts.count_by(it => it.unpublished, tx.user_id)
  within_quota = draft_count <= max_drafts_per_member
    or draft_count <= before.drafts.count_by(it => it.unpublished, tx.user_id)
  tx.guard_rule(
    "a member's drafts are limited",
    within_quota,
    message: "You have too many unpublished drafts.",
  )
}
