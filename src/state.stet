// The stored data, and the rules that every change to it has to follow.
import server/saved_state { Tx }
import server/store
import ./titles { Title }

pub const max_text_bytes = 200_000
pub const max_drafts_per_member = 100

pub type ArticleText = Text where it.size <= max_text_bytes
pub type Note = Text where it.char_count() <= 1_000

// A proposed next edition of an article. `base` is the edition that it was written against, or 0
// for a new article.
pub data Draft {
  author_id: Text,
  author: Text,
  title: Title,
  base: Size,
  text: ArticleText,
  note: Note,
  submitted_at: Moment,
}

pub data DraftIndexes { author: store.Index<Text> }

pub DraftIndexes is store.Indexes<Text, Draft> {
  fn add_keys(edit self, _id: Text, draft: Draft) { @author.add(draft.author_id) }
}

pub type State {
  pub drafts: store.Table<Text, Draft, store.InMemory, DraftIndexes> = store.Table(),
}

pub State is store.Tables

pub const database = saved_state.Database<State>.new()

pub State is saved_state.Stored {
  keeps_members = true

  fn rules(before: State, after: State, edit tx: Tx) {
    // A new table won't compile until it's listed here.
    State { drafts } = after

    true_author =
      drafts.all_new_values(before.drafts, draft => draft.author_id, id => id == tx.user_id)
    tx.guard_rule("a draft belongs to the member who submitted it", true_author)

    draft_count = drafts.count_by(it => it.author, tx.user_id)
    within_quota = draft_count <= max_drafts_per_member
      or draft_count <= before.drafts.count_by(it => it.author, tx.user_id)
    tx.guard_rule(
      "a member's drafts are limited",
      within_quota,
      message: "You have too many unpublished drafts.",
    )
  }
}
