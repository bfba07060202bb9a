# Notes

## Open questions about the spec
None.

## What must always hold
README.md's Limits give the known exceptions.

1. Every published word has exactly one recorded origin, and tracing never alters what I wrote.
2. My words stay mine when someone moves them, copies them, or deletes and restores them.
3. The words that a flag covers are *suppressed*. Wherever they've gone, they never appear in public
   articles, older editions, comparisons or members' lists, and can't be published again.
4. A flag finds every article that still has those words, and its removal draft takes out no others.
5. Nothing is published without a reviewer, or suppressed without an administrator.
6. History is never rewritten, and nobody's edit is overwritten by a draft that didn't see it.
7. My fresh sentence is never refused, hidden or cut just because it begins or ends with the same one
   to three words as a suppressed sentence. An edit of that sentence isn't fresh.
8. Adding, removing or renumbering footnote marks after words never changes who is credited with a
   word, or whether a draft is refused.
9. A run that's shorter than a passage never, by itself, gets my words in another article credited to
   someone else, hidden or refused.
10. A word that a flag spares stays visible, and keeps its credit.
11. Only administrators ever see a flag's quotations.
12. A member's list has each of their contributions once, and nobody else's.
13. An entry's `words` and `excerpt` take in only words that originated in that contribution.
14. A removal never joins lines that keep words, or takes their bullets or heading marks.
15. No visible word is deleted by a draft that was submitted while that word was hidden.
16. Nobody earns credit just by reordering a sentence.

## Other rules

### Words and punctuation
- A word is a run of letters and digits, such as "don't" or "3.14". A symbol such as "©", or a
  character of a script without spaces, is a word by itself. The long-vowel sign "ー" is such a
  character, and the half-width "ﾞ" and "ﾟ" are accents. A number is a whole word in any digits.
- Case, invisible characters and the punctuation around a word don't change which word it is, so
  editing only those earns no credit. Punctuation is shown, hidden and removed with its word.
- A sign is *single* if no other currency or mathematical sign, or "&", comes straight after it. So
  "<=" is punctuation. One that a removal leaves first on its line stays there, as punctuation.
- Closing punctuation that's set off by a space, as in "Quoi ?[1]", is still its word's, so a mark can
  follow it. In "see ([1])" there's no mark.
- A straight quotation mark opens a quotation if it begins a line, or follows a space and touches the
  next word. Otherwise it's the previous word's.
- The titles that don't end a sentence count in any case, and may be mixed as in "3. Dr. J. Hale". A
  number begins its line if it's that line's first word.

### Tracing
The steps are those in README.md.
- Words are traced when a draft is published. So of two drafts with the same passage, the first to be
  published gets the credit.
- A sentence that only has another number or title before it is still unchanged, so sorting a numbered
  list earns nothing. A new number is its writer's.
- A reordered sentence keeps its credits even if it's also moved. One that's an exact copy of earlier
  text is traced as a copy, even if that text is younger than the sentence it replaces.
- Step 4's "few deleted words" are any run that's shorter than a passage, so up to 23 Thai letters.
  Three or fewer don't count if they only begin or end a longer sentence that's otherwise new. Where
  two of a contribution's words are spelled alike, it goes by the one that was really deleted.

### Flags
- Any administrator can lift a flag, which shows its words in old editions again. Its reason is
  private to administrators.
- `only` or `except` may be null, which is the same as leaving it out. An empty `except` spares
  nothing.
- A quotation that begins with a sign names it wherever it's a word, and also matches without it.
- `removals` and each `covered` go by this contribution's flag alone.

### Hiding and removal
- An article has at most one open removal draft, for all its flags. It can't be withdrawn, and becomes
  obsolete when none of the article's words is covered any more, or another draft is published.
- Readers see one "[…]" for hidden words in a row, but each cell or line that keeps a word has its
  own. Only ASCII space is shown after it.
- If a removal takes a sentence's last words, what's left gets their stop, unless it ends in a comma,
  a dash or the like.
- Where words go, an opening "==" stays, as do the bullets "•", "‣" and "・" with no space after them.
  Any other punctuation that touches a line's first word, as in "*bold*" or "-5", is that word's.
- A "|" is a table's if its line begins with one, or it has a space beside it. A cell with no word in
  it stays.
- The neighbors of a line of punctuation are the nearest lines with words. One at the article's top
  or bottom has only one, so it stays unless every word goes.

### Drafts
- Reviewers may publish their own drafts.
- A draft and its note are private to its author and the reviewers, who see its text as it was
  submitted, even if that has suppressed words.
- An edit of a hidden sentence, such as "It is closed." for "It is haunted.", keeps suppressed words
  and is refused. It's less likely to be once the removal is published.
- A draft is refused if it brings six words together that were first published with a suppressed word
  among them, whoever has them now, unless the rule on a sentence's first or last three words lets
  that word off. An article that already has those six may keep them, unless all were suppressed. If
  it has them only by that rule, an edit that joins the two sentences is refused.
- A draft that would delete words that were hidden from it can still be previewed, and stays open. It
  gets `stale_base` even if it also has suppressed words, and can be published if they're hidden
  again.

### Histories and members' lists
- The history and a member's list still name who made a suppressed contribution.
- A run is as long as its number of words. It goes on over the ends of sentences and lines, and a
  suppressed word breaks it.
- An excerpt leaves out the bullet or the like before its first word, unless that begins the article.
- A published removal is listed under the administrator whom the history names, with no words. One
  that an upgrade prepares names an administrator who flagged, but is in nobody's own drafts.
- A mark that formats 1 and 2 cut up is counted with its word. But what shows of one after a hidden
  word, such as "note 1]", is words of whoever numbered it.

### Titles and accounts
- Titles that differ only in case name one article, which keeps its first spelling. A title is one
  line of up to 200 characters, with a letter or a digit, and no `.` or `..` between slashes. It isn't
  traced, and there are no public edit summaries.
- Accounts can't be deleted or renamed, since their credits have to last.
