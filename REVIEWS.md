# Reviews

## 2027-01-07, at 80d33c5
One bug, which is about time. I saw no wrong answer, lost span or panic.

### Bug: under a tier that overlaps heavily, one move takes minutes
**Input.** Take 2,015 tokens, with `phrases` as `:overlapping` and `words` as `:within("phrases")`.
1. For each `i` in `0..1000`, add a phrase and a word, both at `10 + 2 * i` to `12 + 2 * i`.
2. Add 4,000 phrases at 0..2011, and call `move_boundary(2011, 2012)`.
3. Call `move_boundary(2012, 5)`. That's allowed, since each word still has its short phrase.

**Right answer.** The last move takes about as long as the one before it, which changes the same
4,000 spans. README.md says that moving a boundary that 4,000 spans share "takes up to half a second,
and twice as many take four times as long".

**What it did.** The move in step 2 took 0.9 s, and the one in step 3 took **284 s**. Moving the
boundary back took 0.9 s. Twice as many spans of both kinds take eight times as long:

| Long phrases | Short phrases, each with a word | Step 3 |
|-|-|-|
| 250 | 250 | 0.28 s |
| 500 | 500 | 2.3 s |
| 1,000 | 1,000 | 18 s |
| 4,000 | 100 | 29 s |
| 4,000 | 1,000 | 284 s |

**Removals are slow there too.** On an `:overlapping` tier with two tiers that divide it, add 5,000
windows, each from `i` to `i + 1000`. That takes 0.2 s with one dividing tier, and declaring the
second takes 0.3 s. Removing the windows in order took **54 s**, though each takes just one blank
span from each tier, apart from the last. And with 80,000 words within 1,000 identical topics,
`remove_with_children` of one topic removes only that span, but took 0.9 s. README.md gives 10 to
30 ms for 80,000 words, and one look at the overlapping spans for each span that changes.

Both need hundreds of spans of one tier to overlap. Turns, words and syllables aren't affected.

### For the owner to decide
These are all as README.md or NOTES.md describes, but could hurt a user.
- **An id that's kept across an undo edits another span, with no warning.** Copy a sequence that has
  an empty tier, add "good" at 0..4, go back to the copy, and add "night" at 10..14. Moving the end
  of "good" to 12, by its old id, is accepted and cuts "night" to 10..12.
- **Where overlapping turns are divided, an edge inside the other turn can't move by itself at all.**
  With "Ann" at 0..8, "Bo" at 5..15 and only blank beats dividing them, `move_edge` refuses every new
  position for Ann's end. This goes with the open question in NOTES.md.
- **A blank span keeps a word from shrinking to its marked syllables.** With "morning" at 4..10 and
  only "mor" marked, at 4..7, moving the word's end to 7 is refused. It names `syllables "" at 7..10`,
  which the user never added.

### What I tried
- README.md's examples and calls, from another project that added the package.
- 1.6 million random edits against tests/model.tests, with up to nine nested tiers on about 12
  tokens, an overlapping top tier and many blank spans. Each of the 8,000 sequences was then rebuilt
  from its spans.
- `Text` tokens, odd tier names and labels, inserting a sequence's own tokens, deleting every token
  and starting again, and the smallest and largest positions and ids.
- Times for a million words that were appended, marked in reverse, corrected, joined and deleted,
  for 3,000 tiers, and for the overlapping spans above.
- Each sentence of "What's proved" against its claims. None says more than they do.

## 2027-01-07, second review, at 8546078
No new bug. The code hasn't changed since the review above, so its slow move is still open.

### For the owner to decide
None of these goes against README.md or NOTES.md, but each could hurt a user.
- **Editing one speaker's turn can change the other's word.** Take `turns` as `:overlapping`, with
  "Ann" at 0..10 and "Bo" at 6..10, and `words` as `:overlapping_within("turns")`, with Bo's "mhm" at
  6..10. Moving Ann's end to 12 is accepted and stretches "mhm" to 6..12, so Bo's turn has no words
  left inside it. Splitting Ann at 8 cuts "mhm" in two. The ticket for `move_edge` set out to stop
  one speaker dragging the other, and README.md doesn't say that this takes tiers for each speaker.
- **Replacing several words at once leaves their spans on the wrong text, with no warning.** Mark
  each word of "I like NY a lot", and replace 0..6 by "We all like". The first two words then cover
  "W" and " all like".
- **A find-and-replace over a long transcript takes over a minute.** With 100,000 words of three
  syllables each, inserting a letter in every hundredth word took 82 s. Each of the 1,000 calls is
  within README.md's 0.2 s, but there's no way to make them together.
- **A `Span` can't be saved as JSON as it is.** README.md says to write out each tier's `spans`, but
  a caller's `is Json` record that holds a `List<Span>` doesn't compile. `tokens` and `tiers()` work,
  and so do the spans once they're copied into tuples.

### What I tried
- 22 million random edits and queries, about half of them refused, on far larger sequences than the
  last review's: 2,000 or 20,000 tokens, up to seven tiers and up to 10,000 spans. None panicked.
  Each of the 2,200 sequences then obeyed its rules, and was rebuilt from its spans, both tier by
  tier and with every tier declared first.
- 60,000 such calls built as JavaScript and as Wasm. Every answer and refusal matched the native
  build's, going by a hash of them.
- `stet release` of the package, and of another project that added it, and `stet prove deps` there.
  All three passed.
- Tokens that can't be copied, floats with a NaN, records, optionals, lists, `Frozen` values and
  other sequences, through all three token edits.
- Times at 50,000 and 200,000 words for marking from the bottom up (words, then sentences, then
  paragraphs), joining those again, refused edits of a long span, copying and reloading. Each grew
  about in step with the words, or not at all.
- Token edits on an hour of 44.1 kHz samples, which took at most 0.2 s each, and edits over 2,000
  nested phrases, at most 0.07 s. Live captions that append 400,000 words and delete the oldest as
  they go didn't slow down.
