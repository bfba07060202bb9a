# Notes

## Open questions about the spec
None.

## What must always hold
1. Every published word has exactly one recorded origin, and tracing never alters what I wrote.
2. My words stay mine when someone moves them, copies them, or deletes and restores them.
3. The words that a flag covers are *suppressed*. Wherever they've gone, they never appear in public
   articles, older editions, comparisons or members' lists, and can't be published again.
4. A flag finds every article that still has those words, and its removal draft takes out no others.
5. Nothing is published without a reviewer, or suppressed without an administrator.
6. History is never rewritten, and nobody's edit is overwritten by a draft that didn't see it.
7. My fresh sentence is never refused, hidden or cut just because it begins or ends with the same one
   to three words as a suppressed sentence. An edit of that sentence isn't fresh.
8. Adding, removing or renumbering footnote marks after words never changes who is credited with a
   word, or whether a draft is refused.
9. A run that's shorter than a passage never, by itself, gets my words in another article credited to
   someone else, hidden or refused.
10. A word that a flag spares stays visible, and keeps its credit.
11. Only administrators ever see a flag's quotations.
12. A member's list has each of their contributions once, and nobody else's.
13. An entry's `words` and `excerpt` take in only words that originated in that contribution.
14. A removal never joins lines that keep words, or takes their bullets or heading marks.
15. No visible word is deleted by a draft that was submitted while that word was hidden.
16. Nobody earns credit just by reordering a sentence.

## Other rules
- A "recognized passage" is six words in a row that were published anywhere before. Here and below,
  six words are counted as README.md says for scripts without spaces.
- Step 4's "few deleted words" are any run that's shorter than a passage, so up to 23 Thai letters.
  Otherwise a restoration could be too long for that step and too short for step 5.
- "It is closed." in place of "It is haunted." is an edit. The shared words keep their credit, so
  they're hidden by a later flag, and refused until the removal is published.
- A published credit is never reassigned, even one that an earlier release got wrong. So a "The" or a
  country's name that went to the wrong writer is still cut by a flag on that writer, and a copy that
  got past an earlier release stays public until it's flagged, or its article is next edited.
- Words that an edit turns into a copy only change hands if the whole sentence is now a copy, so that
  a stock phrase takes nobody's credit. So a later flag doesn't hide a passage that was put together
  inside a longer sentence, though it can't stay in that article's next edition if all its words were
  the flagged contribution's.
- A reordered sentence keeps its credits even if it's also moved. One that's an exact copy of any
  earlier text is traced as a copy, even if that text is younger than the sentence it replaces.
- A title is an article's name, and is neither traced nor hidden. There are no public edit summaries,
  so it's the only such text.
- An administrator's flag suppresses the contribution at once, and any administrator can lift it.
- Reviewers may publish their own drafts.
- Anyone may join, and may keep 20 MB of drafts. If spam fills the memory, other people's drafts are
  refused until an administrator deletes it.
- A word is a run of letters and digits, such as "don't" or "3.14". A symbol such as "©", or a
  character of a script without spaces, is a word by itself. README.md says when a sign is one.
- A sign is *single* if no other currency or mathematical sign, or "&", comes straight after it. So
  "<=" is punctuation. One that a removal leaves first on its line stays there, as punctuation.
- A quotation that begins with a sign names it wherever it's a word, and also matches without it.
- The long-vowel sign "ー" is a Japanese character, and the half-width "ﾞ" and "ﾟ" are accents. A
  number is a whole word in any digits.
- Look-alike characters make different words.
- Case, punctuation and invisible characters don't change which word it is, so editing only those
  earns no credit. Punctuation is shown, hidden and removed with the word that it's attached to.
- Where words go, a heading's closing "==" or " ##" stays too, as do an opening "==" and the bullets
  "•", "‣" and "・" with no space after them. Any other punctuation that touches a line's first word,
  as in "*bold*" or "-5", is that word's.
- A "|" is a table's if its line begins with one, or it has a space beside it. A cell with no word in
  it stays.
- The neighbors of a line of punctuation are the nearest lines with words. One at the article's top
  or bottom has only one, so it stays unless every word goes.
- A straight quotation mark opens a quotation if it begins a line, or follows a space and touches the
  next word. Otherwise it's the previous word's.
- Readers see one "[…]" for hidden words in a row, but each cell or line that keeps a word has its
  own.
- An excerpt leaves out the bullet or the like before its first word, unless that begins the article.
- The titles that don't end a sentence count in any case, and may be mixed as in "3. Dr. J. Hale". A
  number begins its line if it's that line's first word.
- A sentence that only has another number or title before it is still unchanged, so sorting a numbered
  list earns nothing. A number is a word all the same, and a new one is its writer's.
- Closing punctuation that's set off by a space, as in "Quoi ?[1]", is still its word's, so a mark can
  follow it. In "see ([1])" there's no mark.
- Words are traced when a draft is published, against what has been published. So of two drafts with
  the same passage, the first to be published gets the credit.
- A flag covers only words that originated in that contribution, and not those that it copied.
- `only` or `except` may be null, which is the same as leaving it out. An empty `except` spares
  nothing.
- `removals` and each `covered` go by this contribution's flag alone, though an article's removal
  draft serves all its flags.
- Rule 7 also holds for a sentence that has spared words. Its first or last three words may be
  credited to a contribution just because it has words from another of that one's sentences. Then
  they're only covered if the nearest of those, in the contribution's edition, is covered too.
- Where two of a contribution's words are spelled alike, step 4 goes by the one that was really
  deleted. So taking out "The wheel groaned." before "The roof fell." doesn't leave "wheel" to be put
  back after the roof's "The".
- An old edition's cut-up mark stays as it's shown, so any flag on whoever once numbered it shows
  "river.[[…]", and prepares a removal that gives the mark back.
- A draft with any suppressed word is refused, even one word that's put back where it stood, which
  README.md's step 4 defines. A rewrite that resembles the hidden text is less likely to be refused
  once the removal is published.
- So is a draft that brings six words together that were first published with a suppressed word among
  them, whoever is credited with them now, unless README.md's rule on a sentence's first or last three
  words lets that word off. If the article already has those six words, it may keep them, unless all
  six were suppressed. But if it has them only by that rule, an edit that joins the two sentences is
  refused, as it would be if they were written so at once.
- If a removal takes a sentence's last words, what's left gets their stop, unless it ends in a comma,
  a dash or the like.
- A removal that would leave six words in a row that were all suppressed is refused too, and the
  article then needs an edit by hand.
- A few deleted words don't count as put back if they only begin or end a longer sentence that's
  otherwise new, and are three or fewer.
- An article has at most one open removal draft, for all its flags. It can't be rejected or
  withdrawn. It becomes obsolete when none of the article's words is covered any more, or another
  draft is published.
- Lifting a flag, or sparing words, shows them in old editions again, but doesn't undo a published
  removal.
- Author lists count the words that can be seen, so a suppressed word earns no credit. The history
  still names who made a suppressed contribution.
- So does a member's list. A suppressed word isn't in `words` or `excerpt`, and it breaks a run. So a
  flag changes those two, though later edits don't, and lifting it brings them back.
- What shows of an old cut-up mark after a hidden word, such as "note 1]", is words of whoever
  numbered it, in their list as in an author list.
- A published removal is listed under the administrator whom the history names, with no words.
- A run is as long as its number of words, and goes on over the ends of sentences and lines.
- Drafts aren't merged. One whose base is no longer the latest edition has to be submitted again.
- A draft that would delete words that were hidden from it can still be previewed, and stays open. It
  gets `stale_base` even if it also has suppressed words, and can be published if they're hidden
  again.
- A draft and its note are private to its author and the reviewers, who see its text as it was
  submitted, even if that has suppressed words. A flag's reason is private to administrators.
- Titles that differ only in case name one article, which keeps its first spelling. A title is one
  line of up to 200 characters, with a letter or a digit, and no `.` or `..` between slashes.
- A removal that an upgrade prepares names an administrator who flagged, but is in nobody's own
  drafts.
- Accounts can't be deleted or renamed, since their credits have to last.
