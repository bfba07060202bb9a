# Reviews

## 2027-01-09, at 6b5dc87

I tried the built server over HTTP:
- Edits, moves, copies, restorations, flags and removals in prose, lists, tables, Markdown, French,
  Chinese, Japanese and Thai. Odd titles and names, bad parameters, and paging a member's list.
- About 20,000 random edits full of marks and awkward punctuation, with flags and removals. None
  panicked or altered a text, no removal changed an author's count, and members' lists agreed with
  author lists wherever the two could be compared.
- Sixteen pairs of texts near the size limits. No request took over 0.3 s.
- Each private route as a stranger and as a contributor, a repeated publish, twelve rival drafts at
  once, a kill while busy, and the three sets of old data. Nothing was lost or given away.

I found four bugs. Each example starts from an empty store and, unless it says otherwise, has one
article. Each text is a whole edition, and `\n` is a line break.

### 1. A removal takes out other people's line breaks, headings, bullets and signs
ann publishes the first text, and bob the second. Flag bob's contribution, and publish the removal.

| ann | bob | After the removal |
|-|-|-|
| `The mill is old.\n\n## Today\n\nIt is a museum.` | The same, with ` The great wheel groaned through the long nights of the flood.` after `old.` | `The mill is old. Today\n\nIt is a museum.` |
| `The mill has:\n- a wheel\n- a tower\n- a loft` | The same, with ` of seasoned oak` after `wheel` | `The mill has:\n- a wheel a tower\n- a loft` |
| `Record low:\n− 5 °C` | `Record low ever measured:\n− 5 °C` | `Record low 5 °C` |
| `水车很大。「很旧」他说。` | `水车很大。漫漫长夜里不停地呻吟着。「很旧」他说。` | `水车很大。很旧」他说。` |

**Right answer:** the line breaks stay, and so do ann's `##`, `-`, `−` and `「`. NOTES.md has
punctuation go "with the word that it's attached to", and these begin the next line or sentence, which
bob never touched. With no `## `, the paragraph break does survive.

**What happened:** they're hidden from readers at the flag, and gone from the article at the removal,
which can't be edited or rejected. A heading joins the paragraph above, two list items or table rows
become one, and −5 °C becomes 5 °C. Excerpts show it too: bob's for
`Sources:\nJones says so.\n- Smith, Mills, p. 4.`, where he added "Jones says so.", ends in `\n-`.

### 2. Reordering a sentence takes its credit, and a flag then misses it
1. ann: `Its millers: Wilson, Taylor, Smith, Jones, Evans, Davies, Brown, Adams.`
2. bob sorts it: `Its millers: Adams, Brown, Davies, Evans, Jones, Smith, Taylor, Wilson.`

**Right answer:** all ten words stay ann's. NOTES.md's rule 2 says that moved words stay mine, and
README.md's step 3 keeps the words of an edited sentence that shares half of them with the old one.
This one shares them all, and nothing there says that they must keep their order.

**What happened:** the author list is bob alone, with 10 words, even "Its millers". A flag on ann's
contribution returns no removals, and the latest edition stays public.

It cuts the other way too. ann has `The mill ground wheat, rye, oats, millet, maize and barley.`, and
bob makes it `The mill ground barley, maize, millet, oats, rye and wheat.` His list says 5 `words`,
where the ticket says that moved words don't count. Flagging him and publishing the removal leaves
`The mill ground maize, and.`

### 3. A fresh sentence is refused or cut for beginning with the same "Dr.", "St." or list number
1. ann: `The mill stands by the river.`
2. bob adds ` Dr. Jones poisoned the village well.` Flag that, and publish the removal.
3. cat adds ` Dr. Brown opened a clinic here in 1920.`

**Right answer:** it's published, by NOTES.md's rule 7, as it is if both write "Doctor". NOTES.md ends
a sentence at any stop before a space, but no writer would call "Dr." a sentence, and the rule is a
promise to writers.

**What happened:** 409 `suppressed_words`. While the removal was open, it was refused even at the top
of the article. Likewise:
- ann has `To start the mill:\n1. Open the sluice gate slowly.\n2. Release the brake on the wheel.`,
  and bob's `\n3. Pour the golden grain into the hungry hopper.` is flagged and removed. cat's
  `\n3. Check that both stones are turning.` is refused, but is published if she numbers it 4.
- After step 1, bob adds ` St. Anne was said to haunt it.`, and cat replaces that with
  ` St. Albans lies four miles away.` A flag on bob cuts hers to `Albans lies four miles away.`

### 4. Words at an article's start or end count as put back, beside words that they never stood by
1. ann: `The mill closed.`
2. bob: `The mill closed in 1950.`
3. ann: `The mill closed. Its last owner, John Hale, died.`
4. cat: `The mill closed. Its last owner, John Hale, died in 1950.`

**Right answer:** "in 1950" is cat's. README.md's step 4 needs "an old neighbor", and bob's words never
stood by "died". No other step fits.

**What happened:** they're credited to bob, and cat's list has 0 and "". A flag on bob hides and
removes them. If he's flagged and removed before step 3, cat's draft gets 409 `suppressed_words`,
unless another sentence follows hers. The start is the same: once bob's leading "The" is flagged and
removed, nobody can put "The" before a different opening sentence.

### Known gaps, for the owner to decide
README.md or NOTES.md allows each of these. I tried them, and each could hurt someone.
- **Ordinary Japanese and Thai are taken for edits.** Four shared characters are a "kept phrase". Where
  `大きな車輪は洪水の長い夜にうめいていました。` is hidden, the unrelated
  `現在は町の博物館として多くの人に使われていました。` is refused for its verb ending. If it replaced
  the other before the flag, the removal cuts it to `…使われ。` A fresh Thai sentence lost "ตลอด" so.
- **A stock phrase of six words belongs to whoever used it first.** A flag on `It is one of the most
  famous mills in Kent.` cut another article's sentence to `visited places on earth.`, and got
  `Rice is one of the most famous crops.` refused. `except` helps only if the administrator notices.
- **A title can't be hidden or changed.** "John Hale is a thief" stays in the article list after its
  only contribution is flagged and removed.
- **A suppressed sentence can stay public, word for word.** Copy the wheel's sentence into a longer one
  with two words added, and then delete those two. A later flag on its source doesn't hide it. After a
  flag, two look-alike letters get it published again.
- **Flagging a copy hides nothing.** If a contribution only copied its words, the flag gets 200 and the
  history says `suppressed: true`, but the text stays. The only sign is an empty `removals`.
- **A flag that reaches too many articles hides nothing.** One on a stub notice worked at 120,000
  articles. At 200,000 it got 413 `over_memory`.
- **A removal can be stuck.** One that would join six words suppressed by another flag gets 409, and
  the article needs an edit by hand. The words stay hidden meanwhile.

## 2027-01-09, a second review, at 077558a

The program is the same, so the bugs above are still open. I tried the built server over HTTP, where
that review hadn't looked:
- Drafts written from the text that readers see under a flag, and flags that change while they wait.
- Signs, apostrophes, marks inside words, and the stops of more scripts.
- 700 drawn histories of real English prose, each then copied whole, flagged and edited. Also 10,000
  words rewrapped, shuffled and edited throughout, and tables of up to 4,000 rows with a column
  added, changed or dropped. Over 99% of the words kept their credit.
- Upgrades from builds of 58c968e, d7dedf3 and 123b3d7. Each had six drawn histories of about 500
  editions, and was killed five times as it started. Every edition read the same afterwards, and the
  open removals could be published.
- Flags and reports on 200 long articles, a repeated flag with 6,000 removals, and paging the queue
  while it's published. Odd names in members' routes, administrators demoting each other, and a
  restart with the memory full. Nothing was lost or given away.

I found five more bugs. The examples are set out as above.

### 5. A draft deletes words that it never saw, if their flag is lifted while it waits
1. ann: `The mill stands by the river.`
2. bob adds ` The great wheel groaned through the long nights of the flood.` Flag that by mistake.
3. cat reads `The mill stands by the river. […]`, adds "old", and submits that with `base` 2.
4. Lift the flag. bob's sentence is public again.
5. Publish cat's draft.

**Right answer:** bob's sentence stays, as it would if the draft were refused as stale. NOTES.md's rule
6 says that "nobody's edit is overwritten by a draft that didn't see it". cat couldn't see it, and at
step 5 no flag covers it.

**What happened:** 201, and the article is `The old mill stands by the river. […]`. bob is gone from
its author list, and the history names cat for the deletion. The preview does show the words as
removed, but just as if cat had chosen that. Narrowing the flag with `only` at step 4 loses the newly
spared words in the same way.

### 6. A removal takes out other people's currency and mathematical signs
ann publishes the first text, and bob the second. Flag bob's contribution, and publish the removal.

| ann | bob | After the removal |
|-|-|-|
| `Entry costs 5 € for adults.` | `Entry costs 5 or 6 € for adults.` | `Entry costs 5 for adults.` |
| `It is safe if load < 3 tons.` | `It is safe if load on the wheel < 3 tons.` | `It is safe if load 3 tons.` |
| `Here power = torque × speed.` | `Here power output = torque applied × speed.` | `Here power torque speed.` |

**Right answer:** ann's text, each time. NOTES.md says that a symbol "is a word by itself", and rule 4
that a removal takes out no other words. Unlike bug 1's, these stand alone in the middle of a line.

**What happened:** the signs go into bob's passage, and are removed with it. It cuts the other way too.
If bob changes `Entry costs £5.` to `Entry costs $5.`, it's all still ann's, and a flag on him hides
nothing and prepares no removal. A "©" is a word, as promised.

### 7. In Urdu and several other scripts, a fresh sentence is refused or cut for its first word
1. ann: `چکی دریا کے کنارے ہے۔` ("The mill is by the river.")
2. bob adds `یہ پہیہ سیلاب کی لمبی راتوں میں کراہتا رہا۔` after a space ("This wheel groaned through
   the long nights of the flood."). Flag that, and publish the removal.
3. cat adds `یہ عمارت اب ایک عجائب گھر ہے۔` after a space ("This building is now a museum.").

**Right answer:** it's published, by NOTES.md's rule 7, since the two share only "This". It is if all
three type "." in place of Urdu's full stop, U+06D4.

**What happened:** 409 `suppressed_words`. If her sentence replaced bob's before the flag, the removal
cuts its first word. With English words, I got the same refusal with the full stops of Amharic
(U+1362), Armenian (U+0589), Khmer (U+17D4) and Burmese (U+104B), though README.md names the last two
scripts. A removal also drops each of these stops, so two of ann's sentences run together: if bob adds
"in 1950" to `It closed። It is old።`, it leaves `It closed It is old።`

### 8. Adding a mark before a suffix, or an apostrophe or comma inside a word, takes the word
As in bug 6:

| ann | bob | After the removal |
|-|-|-|
| `It was John Hale's mill.` | `It was John Hale[1]'s mill.` | `It was John mill.` |
| `이 방앗간은 마을에서 가장 오래된 건물이다.` | The same, with `방앗간[1]은` | The sentence loses its subject, `방앗간은` |
| `The millers house held 1000 sacks.` | `The miller's house held 1,000 sacks.` | `The house held sacks.` |

**Right answer:** every word stays ann's, and there's no removal. NOTES.md's rule 8 says that marks
never change a credit or a refusal. It also says that punctuation doesn't change which word it is, so
editing only that "earns no credit".

**What happened:** the words are credited to bob, and removed as his. It lets suppressed words back in
too. Once `Old John Hale's wife poisoned the well.` is flagged and removed, it's refused in a new
article, but is published there with `Hale[1]'s` or `Hales`.

### 9. The text that readers are given is refused, for a word that's in plain sight
1. ann: `The mill was built by John Hale.`
2. bob: `The mill was built by John Hale in a fit of madness.`
3. ann adds ` In 1950 it closed.` Flag bob's contribution, and leave the removal open.
4. cat reads `The mill was built by John Hale […] In 1950 it closed.`, and adds ` It is now a museum.`

**Right answer:** it's published. It has none of bob's words, and "In" is shown as ann's. NOTES.md
refuses an edit that joins two such sentences, but cat didn't: the text came to her without the stop.

**What happened:** 409 `suppressed_words`, and the preview hides ann's "In". It's the same with "[…]"
taken out, or with no change at all. It goes through if she guesses to put a stop after "Hale", or
starts again once the removal is published.

### More known gaps, for the owner to decide
- **A removal takes other people's citations and brackets.** If bob makes ann's `closed in 1950.[1]`
  into `closed in 1950 after the flood.[1]`, his removal takes her `[1]`. One word put inside her
  opening quote leaves `He called it a ruin"`.
- **A removal doesn't bring back what was overwritten.** If bob changes `built in 1820 by John Hale.`
  to `built in 1999 by aliens.`, it leaves `built in by.`, and the draft can't be edited or rejected.
- **A web address is a stock phrase.** `https://www.bbc.co.uk/news/` is six words. A flag on its first
  user cut another article's link to a different story down to `rice-prices`.
- **A flagged word can survive as someone else's.** If bob makes ann's `The mill was built by John
  Hale. The tower is tall.` say "Hale the thief.", step 5 gives his "the" to her. The removal leaves
  `John Hale the. The tower is tall.`
- **"[…]" can become part of an article.** An edit that leaves it in makes the removal obsolete. It's
  then ordinary text of the previous word's writer, and nothing is left in the queue to take it out.
- **Spam can hold up a takedown.** With the memory full of strangers' drafts, a whole flag worked, but
  a flag with `except` on 36,000 words got 507, and so did a removal from that article.
