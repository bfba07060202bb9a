# Notes

## Open questions about the spec
- **What is a "recognized passage"?** Here it's six words in a row that were published anywhere
  before. A lower number would hide more stock phrases along with a suppressed contribution, and a
  higher one would miss more copies.
- **Are titles "published words"?** Here they aren't. A title is an article's name, and is neither
  traced nor hidden. There are no public edit summaries, so it's the only such text.
- **Does flagging need a second opinion?** Here an administrator's flag suppresses the contribution
  at once, and any administrator can lift it.
- **May reviewers publish their own drafts?** Here they may.

## What must always hold
1. Every published word has exactly one recorded origin, and tracing never alters what I wrote.
2. My words stay mine when someone moves them, copies them, or deletes and restores them.
3. Words traced to a suppressed contribution never appear in public articles, older editions or
   comparisons, and can't be published again.
4. A flag finds every article that still has those words, and its removal draft takes out nobody
   else's.
5. Nothing is published without a reviewer, or suppressed without an administrator.
6. History is never rewritten, and nobody's edit is overwritten by a draft that didn't see it.
