// Turns a draft into an article's next edition.
import error
import server/saved_state { Tx }
import ./access
import ./credits { Credited, Origin, Passage }
import ./memory
import ./places { Layout }
import ./reassembly
import ./state { Article, Contribution, Draft, Edition, Note, State }
import ./suppression
import ./titles
import ./tracing { OpenRemoval }
import ./unseen_words { deletes_unseen }
import ./words { Word }

pub fn open_draft(state: State, id: Str) -> Draft {
  draft = error.found(state.drafts.get(id))
  if draft.status is not :open { fail error.conflict("The draft is closed.", code: "closed") }
  draft
}

// A draft that was written against an older edition would undo the edits made since.
pub fn check_base(state: State, article: Str, base: Int) {
  if base != state.latest(article) {
    fail error.conflict("The draft's base isn't the article's latest edition.", code: "stale_base")
  }
}

// Returns what publishing this draft now would make of it.
pub fn proposed_text(state: State, draft: Draft) -> Credited {
  claim succeeds == (draft.base == state.latest(titles.key(draft.title)))
  claim if succeeds and draft.kind is :revision {
    result.words == words.split(draft.text) and words.bytes_of(result.words) == draft.text
  }

  claim if succeeds and has_suppressed_passage(state, result.words) {
    result.origins.any(origin => state.is_suppressed(origin))
  }

  claim if succeeds
      and draft.kind is :removal
      and result.origins.all(origin => not state.is_suppressed(origin)) {
    credits.signed_words(result.words, result.origins)
      == credits.signed_pieces(state.without_suppressed(titles.key(draft.title), draft.base))
  }

  article = titles.key(draft.title)
  check_base(state, article, draft.base)

  match draft.kind {
    :revision => traced_revision(state, article, draft)
    :removal => {
      left = Credited.of(state.without_suppressed(article, draft.base))
      with_reassembled_marked(state, left, [left])
    }
  }
}

fn traced_revision(state: State, article: Str, draft: Draft) -> Credited {
  claim result.words == words.split(draft.text)
  claim if has_suppressed_passage(state, result.words) {
    result.origins.any(origin => state.is_suppressed(origin))
  }

  var visible = state.credited(article, draft.base), pending: OpenRemoval? = none
  if state.removal_draft(article) is not none {
    unredacted = replace(edit visible, Credited.of(state.without_suppressed(article, draft.base)))
    pending = OpenRemoval.of(article, unredacted, visible)
  }

  // Going back to an earlier edition's words brings back exactly its credits, so that comes first.
  var public = state.edition_with(article, words.split(draft.text))
  public.push(visible)

  contribution = state.next_contribution()
  traced = tracing.trace_words(state.memory, article, public, draft.text, contribution, pending)
  with_reassembled_marked(state, traced, public)
}

fn with_reassembled_marked(state: State, take text: Credited, public: [Credited]) -> Credited {
  claim result.words == (old text).words
  claim if has_suppressed_passage(state, result.words) {
    result.origins.any(origin => state.is_suppressed(origin))
  }

  claim result.origins == (old text).origins
    or result.origins.any(origin => state.is_suppressed(origin))

  reassembly.mark(edit text, state.memory, public, origin => state.is_suppressed(origin))
  text
}

// Only claims use this.
fn has_suppressed_passage(state: State, text: [Word]) -> Bool {
  memory.passage_prints(text).any(((_, print)) => {
    state.memory.first_origins(print) is some(first)
      and first.all(origin => state.is_suppressed(origin))
  })
}

pub fn publish(edit state: State, tx: Tx, id: Str) -> Contribution {
  // A reviewer can publish any open draft of the latest edition that has no suppressed word, and
  // deletes none that it couldn't see.
  claim if tx.role >= 1
      and (old state).drafts.row(id) is some(draft)
      and draft.status is :open
      and draft.base == (old state).latest(titles.key(draft.title))
      and proposed_text(old state, draft).origins.all(origin => not state.is_suppressed(origin))
      and not deletes_unseen(old state, draft, proposed_text(old state, draft)) {
    succeeds and state.latest(titles.key(draft.title)) == draft.base + 1
  }

  // No visible word is deleted by a draft that was submitted while that word was hidden.
  claim if succeeds and (old state).drafts.row(id) is some(draft) {
    not deletes_unseen(old state, draft, proposed_text(old state, draft))
  }

  // A removal is saved just as `without_suppressed` made it, with each byte's origin.
  claim if succeeds and (old state).drafts.row(id) is some(draft) and draft.kind is :removal {
    credits.signed(state.unredacted(result.article, draft.base + 1))
      == credits.signed_pieces((old state).without_suppressed(result.article, draft.base))
  }

  // No six words in a row are published if they were all suppressed when they first stood together.
  claim if succeeds and (old state).drafts.row(id) is some(draft) {
    not has_suppressed_passage(old state, proposed_text(old state, draft).words)
  }

  claim state.memory.extends((old state).memory)
  claim if succeeds and (old state).is_valid() { state.is_valid() }

  access.check_role(tx, :reviewer)
  draft = open_draft(state, id)
  article = titles.key(draft.title)
  text = proposed_text(state, draft)
  if deletes_unseen(state, draft, text) {
    fail error.conflict(
      "The draft would delete words that were hidden when it was submitted.",
      code: "stale_base",
    )
  }

  if text.origins.any(origin => state.is_suppressed(origin)) {
    fail error.conflict(
      "The draft has words from a suppressed contribution.",
      code: "suppressed_words",
    )
  }

  previous = state.credited(article, draft.base)
  state.memory.record(state.next_contribution(), article, previous, text)

  save_edition(edit state, tx, id, article, text)
}

fn save_edition(edit state: State, tx: Tx, id: Str, article: Str, text: Credited) -> Contribution {
  claim if (old state).is_valid() and text.origins.all(origin => not state.is_suppressed(origin)) {
    state.is_valid()
  }

  claim if text.origins.all(origin => not state.is_suppressed(origin)) {
    every passage in state.unredacted(article, result.edition) {
      state.spares_all(passage.origin, (article, result.edition))
    }
  }

  claim state.articles.row(article) is some(saved) and saved.latest == result.edition and {
    passages = state.unredacted(article, result.edition)
    passages.all(passage => saved.origins.has(passage.origin))
      and saved.origins.all(origin => passages.any(passage => passage.origin == origin))
  }

  draft = state.drafts.get(id) else panic("the caller has found the draft")
  if draft.kind is :removal and state.removal_draft(article) != some(id) {
    panic("an open removal draft is the one that its article names")
  }

  contribution_id = state.next_contribution()
  contribution = Contribution {
    article,
    edition: draft.base + 1,
    author: draft.author,
    reviewer_id: tx.user_id,
    published_at: tx.now,
  }

  passages = text.passages()
  origins = Set.of(passages.map(passage => passage.origin)).keys()
  state.contributions.insert(contribution_id, contribution)
  state.add_layout(article, contribution.edition, Layout.of(text))
  state.add_edition(article, contribution.edition, Edition {
    draft: id,
    contribution: contribution_id,
    passages,
  })

  prove if text.origins.all(origin => not state.is_suppressed(origin)) {
    every origin in origins { state.spares_all(origin, (article, contribution.edition)) }
  }

  // The new edition has no suppressed words, whichever draft it came from.
  suppression.drop_removal_draft(edit state, article)
  title = state.articles.get(article)?.title else draft.title
  state.articles.put(article, Article { title, latest: contribution.edition, origins })

  // From here on, the edition is the only copy of the text.
  state.drafts.put(id, Draft { ..draft, text: "", hidden: [], status: :published(contribution_id) })
  contribution
}

pub fn reject(edit state: State, tx: Tx, id: Str, reason: Note) {
  access.check_role(tx, :reviewer)
  draft = open_draft(state, id)
  if draft.kind is :removal {
    fail error.conflict(
      "A removal stays open until it's published or its flag is lifted.",
      code: "removal",
    )
  }

  state.drafts.put(id, Draft { ..draft, status: :rejected(reason) })
}
