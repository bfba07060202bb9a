# Reviews

## 2027-01-09, at 6b5dc87

I tried the built server over HTTP:
- Edits, moves, copies, restorations, flags and removals in prose, lists, tables, Markdown, French,
  Chinese, Japanese and Thai. Odd titles and names, bad parameters, and paging a member's list.
- About 20,000 random edits full of marks and awkward punctuation, with flags and removals. None
  panicked or altered a text, no removal changed an author's count, and members' lists agreed with
  author lists wherever the two could be compared.
- Sixteen pairs of texts near the size limits. No request took over 0.3 s.
- Each private route as a stranger and as a contributor, a repeated publish, twelve rival drafts at
  once, a kill while busy, and the three sets of old data. Nothing was lost or given away.

I found four bugs. Each example starts from an empty store and, unless it says otherwise, has one
article. Each text is a whole edition, and `\n` is a line break.

### 1. A removal takes out other people's line breaks, headings, bullets and signs
ann publishes the first text, and bob the second. Flag bob's contribution, and publish the removal.

| ann | bob | After the removal |
|-|-|-|
| `The mill is old.\n\n## Today\n\nIt is a museum.` | The same, with ` The great wheel groaned through the long nights of the flood.` after `old.` | `The mill is old. Today\n\nIt is a museum.` |
| `The mill has:\n- a wheel\n- a tower\n- a loft` | The same, with ` of seasoned oak` after `wheel` | `The mill has:\n- a wheel a tower\n- a loft` |
| `Record low:\n− 5 °C` | `Record low ever measured:\n− 5 °C` | `Record low 5 °C` |
| `水车很大。「很旧」他说。` | `水车很大。漫漫长夜里不停地呻吟着。「很旧」他说。` | `水车很大。很旧」他说。` |

**Right answer:** the line breaks stay, and so do ann's `##`, `-`, `−` and `「`. NOTES.md has
punctuation go "with the word that it's attached to", and these begin the next line or sentence, which
bob never touched. With no `## `, the paragraph break does survive.

**What happened:** they're hidden from readers at the flag, and gone from the article at the removal,
which can't be edited or rejected. A heading joins the paragraph above, two list items or table rows
become one, and −5 °C becomes 5 °C. Excerpts show it too: bob's for
`Sources:\nJones says so.\n- Smith, Mills, p. 4.`, where he added "Jones says so.", ends in `\n-`.

### 2. Reordering a sentence takes its credit, and a flag then misses it
1. ann: `Its millers: Wilson, Taylor, Smith, Jones, Evans, Davies, Brown, Adams.`
2. bob sorts it: `Its millers: Adams, Brown, Davies, Evans, Jones, Smith, Taylor, Wilson.`

**Right answer:** all ten words stay ann's. NOTES.md's rule 2 says that moved words stay mine, and
README.md's step 3 keeps the words of an edited sentence that shares half of them with the old one.
This one shares them all, and nothing there says that they must keep their order.

**What happened:** the author list is bob alone, with 10 words, even "Its millers". A flag on ann's
contribution returns no removals, and the latest edition stays public.

It cuts the other way too. ann has `The mill ground wheat, rye, oats, millet, maize and barley.`, and
bob makes it `The mill ground barley, maize, millet, oats, rye and wheat.` His list says 5 `words`,
where the ticket says that moved words don't count. Flagging him and publishing the removal leaves
`The mill ground maize, and.`

### 3. A fresh sentence is refused or cut for beginning with the same "Dr.", "St." or list number
1. ann: `The mill stands by the river.`
2. bob adds ` Dr. Jones poisoned the village well.` Flag that, and publish the removal.
3. cat adds ` Dr. Brown opened a clinic here in 1920.`

**Right answer:** it's published, by NOTES.md's rule 7, as it is if both write "Doctor". NOTES.md ends
a sentence at any stop before a space, but no writer would call "Dr." a sentence, and the rule is a
promise to writers.

**What happened:** 409 `suppressed_words`. While the removal was open, it was refused even at the top
of the article. Likewise:
- ann has `To start the mill:\n1. Open the sluice gate slowly.\n2. Release the brake on the wheel.`,
  and bob's `\n3. Pour the golden grain into the hungry hopper.` is flagged and removed. cat's
  `\n3. Check that both stones are turning.` is refused, but is published if she numbers it 4.
- After step 1, bob adds ` St. Anne was said to haunt it.`, and cat replaces that with
  ` St. Albans lies four miles away.` A flag on bob cuts hers to `Albans lies four miles away.`

### 4. Words at an article's start or end count as put back, beside words that they never stood by
1. ann: `The mill closed.`
2. bob: `The mill closed in 1950.`
3. ann: `The mill closed. Its last owner, John Hale, died.`
4. cat: `The mill closed. Its last owner, John Hale, died in 1950.`

**Right answer:** "in 1950" is cat's. README.md's step 4 needs "an old neighbor", and bob's words never
stood by "died". No other step fits.

**What happened:** they're credited to bob, and cat's list has 0 and "". A flag on bob hides and
removes them. If he's flagged and removed before step 3, cat's draft gets 409 `suppressed_words`,
unless another sentence follows hers. The start is the same: once bob's leading "The" is flagged and
removed, nobody can put "The" before a different opening sentence.

### Known gaps, for the owner to decide
README.md or NOTES.md allows each of these. I tried them, and each could hurt someone.
- **Ordinary Japanese and Thai are taken for edits.** Four shared characters are a "kept phrase". Where
  `大きな車輪は洪水の長い夜にうめいていました。` is hidden, the unrelated
  `現在は町の博物館として多くの人に使われていました。` is refused for its verb ending. If it replaced
  the other before the flag, the removal cuts it to `…使われ。` A fresh Thai sentence lost "ตลอด" so.
- **A stock phrase of six words belongs to whoever used it first.** A flag on `It is one of the most
  famous mills in Kent.` cut another article's sentence to `visited places on earth.`, and got
  `Rice is one of the most famous crops.` refused. `except` helps only if the administrator notices.
- **A title can't be hidden or changed.** "John Hale is a thief" stays in the article list after its
  only contribution is flagged and removed.
- **A suppressed sentence can stay public, word for word.** Copy the wheel's sentence into a longer one
  with two words added, and then delete those two. A later flag on its source doesn't hide it. After a
  flag, two look-alike letters get it published again.
- **Flagging a copy hides nothing.** If a contribution only copied its words, the flag gets 200 and the
  history says `suppressed: true`, but the text stays. The only sign is an empty `removals`.
- **A flag that reaches too many articles hides nothing.** One on a stub notice worked at 120,000
  articles. At 200,000 it got 413 `over_memory`.
- **A removal can be stuck.** One that would join six words suppressed by another flag gets 409, and
  the article needs an edit by hand. The words stay hidden meanwhile.
