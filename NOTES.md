# Notes

## Open questions about the spec
- **When is a short sentence fresh, and when is it an edit?** "It is closed." in place of "It is
  haunted." looks just like a correction of one word. Here it's an edit if the shared words are half
  of both, or as README.md's step 3 otherwise says. Those words keep their credit, so they're hidden
  by a later flag, and refused until the removal is published. A stricter rule would let a one-word
  correction take a short sentence from its writer, and out of a flag's reach.
- **How long is a passage in a script without spaces?** Here it's six characters, which in Thai or
  Japanese can be one word. So flagging whoever first wrote "ประเทศไทย" (Thailand) hides that name in
  every article, and nobody can publish it again. Such a character could count as part of a word, but
  then shorter copies would be missed.
- **Should look-alike characters be the same word?** Here they aren't, so a suppressed sentence can be
  published again with a Cyrillic "е" in every sixth word, or with blank Hangul fillers for its spaces,
  and a reviewer won't see the difference. Folding them would merge some honest words, and the saved
  editions would have to be fingerprinted again.
- **Who may join, and how much may strangers store?** Here anyone may, and each account may keep 20 MB
  of drafts, so a few hundred can fill the memory. Other people's drafts are then refused until an
  administrator deletes theirs. Approving new members, or a smaller quota for them, would prevent it.
- **Should a wrong credit from an earlier release be correctable?** Here published editions keep their
  credits. So a "The" that went to the wrong writer is cut by a flag on that writer, and its sentence
  then has to be reworded. An administrator could be allowed to reassign it.

## What must always hold
1. Every published word has exactly one recorded origin, and tracing never alters what I wrote.
2. My words stay mine when someone moves them, copies them, or deletes and restores them.
3. Words traced to a suppressed contribution never appear in public articles, older editions or
   comparisons, and can't be published again.
4. A flag finds every article that still has those words, and its removal draft takes out nobody
   else's.
5. Nothing is published without a reviewer, or suppressed without an administrator.
6. History is never rewritten, and nobody's edit is overwritten by a draft that didn't see it.
7. My fresh sentence is never refused, hidden or cut just because it begins or ends with the same one
   to three words as a suppressed sentence. An edit of that sentence isn't fresh.
8. Adding, removing or renumbering footnote marks after words never changes who is credited with a
   word, or whether a draft is refused.

## Other rules
- A "recognized passage" is six words in a row that were published anywhere before.
- Words that an edit turns into a copy only change hands if the whole sentence is now a copy, so that
  a stock phrase takes nobody's credit. So a later flag doesn't hide a passage that was put together
  inside a longer sentence, though it can't stay in that article's next edition if all its words were
  the flagged contribution's.
- A title is an article's name, and is neither traced nor hidden. There are no public edit summaries,
  so it's the only such text.
- An administrator's flag suppresses the contribution at once, and any administrator can lift it.
- Reviewers may publish their own drafts.
- A word is a run of letters and digits, such as "don't" or "3.14". A symbol, or a character of a
  script without spaces, is a word by itself.
- Case, punctuation and invisible characters don't change which word it is, so editing only those
  earns no credit. Punctuation is shown, hidden and removed with the word that it's attached to.
- A sentence ends at a stop that's followed by a space, or at the end of a line.
- Closing punctuation that's set off by a space, as in "Quoi ?[1]", is still its word's, so a mark can
  follow it. In "see ([1])" there's no mark.
- Words are traced when a draft is published, against what has been published. So of two drafts with
  the same passage, the first to be published gets the credit.
- A flag covers only the words that originated in that contribution, and not those that it copied.
- A draft with any suppressed word is refused, even one word that's put back where it stood, which
  README.md's step 4 defines. A rewrite that resembles the hidden text is less likely to be refused
  once the removal is published.
- So is a draft that brings six words together that were first published with a suppressed word among
  them, whoever is credited with them now, unless README.md's rule on a sentence's first or last three
  words lets that word off. If the article already has those six words, it may keep them, unless all
  six were suppressed. But if it has them only by that rule, an edit that joins the two sentences is
  refused, as it would be if they were written so at once.
- If a removal takes a sentence's last words, what's left gets their stop, unless it ends in a comma,
  a dash or the like.
- A removal that would leave six words in a row that were all suppressed is refused too, and the
  article then needs an edit by hand.
- A few deleted words don't count as put back if they only begin or end a longer sentence that's
  otherwise new, and are three or fewer.
- An article has at most one open removal draft, for all its flags. It can't be rejected or
  withdrawn. It becomes obsolete when those flags are lifted or another draft is published.
- Lifting a flag shows the words in old editions again, but doesn't undo a published removal.
- Author lists count the words that can be seen, so a suppressed word earns no credit. The history
  still names who made a suppressed contribution.
- Drafts aren't merged. One whose base is no longer the latest edition has to be submitted again.
- A draft and its note are private to its author and the reviewers, who see its text as it was
  submitted, even if that has suppressed words. A flag's reason is private to administrators.
- Titles that differ only in case name one article, which keeps its first spelling. A title is one
  line of up to 200 characters, with a letter or a digit, and no `.` or `..` between slashes.
- Accounts can't be deleted or renamed, since their credits have to last.
