# tiers
This Stet package is for marking one text or recording at several levels, such as turns, words and
syllables. A sequence of tokens carries named tiers of labeled spans. You give each tier a rule, and
the package keeps it while you correct the spans and the tokens.

## Mark a text, correct it and query it
Add the package to a project with `stet add PATH_TO_THIS_FOLDER local/tiers`, and run this program.

```stet
import local/tiers { Sequence }

fn main() {
  // Mark the words, and the syllables of the first.
  var text = Sequence.new("banna bread".char_list())
  text.declare("words", :disjoint)
  text.declare("syllables", :divides("words"))
  banana = text.add("words", 0, 5, "banana")
  _ = text.add("words", 6, 11, "bread")
  _ = text.add("syllables", 0, 3, "ba")
  nana = text.add("syllables", 3, 5, "nana")

  // Put in the missing letter, and move the boundary between the syllables.
  text.insert_tokens(3, ['a'], :after)
  text.move_boundary(3, 2)

  // Go from one tier to another.
  for span in text.inside("syllables", banana) { Console.print("{span}") }
  for span in text.containing("words", nana) { Console.print("{span}") }

  // This edit would break a rule, so it's refused.
  text.move_edge(banana, :end, 9) catch refusal { Console.print("{refusal}") }
}
```
It prints:
```
syllables "ba" at 0..2
syllables "nana" at 2..6
words "banana" at 0..6
words "bread" at 7..12 is in the way: it would be overlapped
```
A span covers one or more tokens, from its `start` up to but not including its `end`. A token can be
of any type that owns its data, so use `Text` for words and not `Str`. For a recording,
`Sequence.new(List.filled(milliseconds, ()))` takes a byte for each token, or 3.6 MB an hour.

demo/main.stet is a longer program, which draws its tiers after each edit.

## Declaring tiers
`declare(tier, rule)` adds a tier, at any time after its parent. A tier can't be removed or renamed,
and its rule can't change.

| Rule | The tier's spans |
|-|-|
| `:overlapping` | They may be anywhere. |
| `:disjoint` | They don't overlap each other. |
| `:within(parent)` | Each lies within one parent span, and they don't overlap. |
| `:overlapping_within(parent)` | Each lies within one parent span. |
| `:divides(parent)` | They cover each parent span exactly, with no gaps or overlaps. |

On a dividing tier, whatever you haven't marked yet is covered by **blank spans**, whose label is
`""`. They're there as soon as the tier is declared or a parent is added, and they go with their
parent. They give way to a span that you add.

**A child belongs to every parent that contains it.** Where two turns overlap, nothing says whose
word it is, so splitting or moving one turn can still change a word in the other. It's best to give
each speaker tiers of their own.

## Editing the spans
| Call | What it does | What can be in its way |
|-|-|-|
| `add(tier, start, end, label)` | It adds a span, and returns its id. | A span that it would overlap or have to cut, unless that's blank, or a parent that it would stick out of |
| `relabel(id, label)` | It changes a label. | Nothing |
| `move_boundary(origin, target)` | It moves every start and end that's at `origin`. | See "Moving" below |
| `move_edge(id, edge, position)` | It moves one span's `:start` or `:end`. | See "Moving" below |
| `split(id, position)` | It splits a span, and each span under it that straddles the cut. Both parts keep the label. The first keeps the id, and the second's is returned. | Nothing |
| `join(first, second, label)` | It makes two spans of a tier, and any tokens between them, into one that has the first's id. Their children aren't joined. | A third span that it would overlap, or a parent that it would stick out of |
| `remove(id)` | It removes a span. | The parent that it divides, or a child that would have no parent, unless that's blank |
| `remove_with_children(id)` | It also removes all the spans that would be left with no parent. | The parent that it divides |

An edit that's refused changes nothing, and fails with a `Refusal`. If a span is in the way, that's
`:blocked(obstacle, span)`, where the obstacle is `:overlap`, `:parent`, `:child`, `:gap` or
`:collapse`. A child that's added where there is no parent at all gets `:no_parent(tier)`. The other
cases name a bad argument, and are listed in core/report.stet.

**An id means something only in its own sequence,** which never uses it again. A copy of a sequence
has the same ids. An id from another sequence isn't refused, and may silently read, edit or remove
an unrelated span. So may one from before a sequence was reloaded, or put back to an earlier copy.

### Moving
A boundary is a position. All the spans that start or end there share it, even on unrelated tiers,
and `move_boundary` moves it for them all. Two boundaries that meet become one.

Use `move_edge` to correct one span without dragging its neighbor, its parent or an unrelated span,
as when you open a pause between two words. Each child that has the same edge at the same position
goes along, and so do its children in turn. But a child stays if it also shares that edge with a
parent that stays.

A span of a dividing tier can't move by itself, since shrinking it would leave a gap, and growing it
would run into a neighbor or out of its parent. Move its parent's edge, or the boundary between it
and its neighbor.

Either move is refused if it would leave a span with no tokens, or break a tier's rule.

## Correcting the tokens
Every tier follows these edits, and each span that's left keeps its id, tier and label.

| Call | What it does |
|-|-|
| `insert_tokens(position, tokens, side)` | It puts tokens at a position. Later boundaries shift, so a span that straddles the position grows. No span blocks it. |
| `replace_tokens(start, end, tokens)` | It puts any number of tokens in place of one or more. Boundaries up to `start` stay, and those from `end` on shift. One inside the range stays, but no later than the end of the new tokens. |
| `delete_tokens(start, end)` | It replaces them by none. |

`side` says which of the spans with an edge right at the position grow. It's `:before` for those
that end there, `:after` for those that start there, or by default `:neither`. If that leaves the
new tokens inside a parent but uncovered on a tier that divides it, they get one blank span there.

A blank span that's left with no tokens just goes. Any other blocks the edit, with `:collapse`,
unless you pass `remove_emptied: true`. The call then removes those spans and returns them as they
were, ordered by tier as declared, then by start, end and age. A refusal names the first of them.

**Replace words one at a time.** Replacing several in one go keeps the boundaries between them by
position, whatever the new tokens say. If "I like" becomes "We all like", its words then cover "W"
and " all like".

## Queries
| Call | It returns the tier's spans that |
|-|-|
| `containing(tier, id)` | cover all of a span |
| `inside(tier, id)` | lie within a span |
| `overlapping(tier, id)` | share a token with a span |
| `following(tier, id)` | start at or after a span's end |
| `spans_in(tier, start, end)` | share a token with a range |
| `spans(tier)` | exist |

The span can be on any tier, and is never in its own result. Results are copies, ordered by start,
then end, then age. If you give `following` a limit, such as `limit: 1`, it returns just the first
that many. `get(id)` and `tokens_of(id)` read one span.

## Saving
To save a sequence, write out its `tokens`, its `tiers()` and each tier's `spans`. To load it,
declare the tiers and add the spans in that order. The spans then get new ids, so don't save an id
to find its span by later. The tiers and spans can go in a JSON record of yours, where a span is
written as `{"id":1,"tier":"words","start":0,"end":6,"label":"banana"}`.

## What's proved
These hold for any tiers, spans and arguments.
- Every tier obeys its rule after every edit, and no span runs past the last token.
- An edit that's accepted does what's said above. It changes no other span, except that `declare`,
  `add` and `join` may make blank ones, and `add` may cut or clear them.
- An edit is only refused for a reason that's given above, and then changes nothing. A span that it
  names is really in the way, for the reason that it says.
- No id is used again, a declared tier never changes, and only the token edits change the tokens.
- Through a token edit, a token outside the edited range stays in exactly the spans that it was in.
- A query returns exactly the spans that match, once each and in order, and only fails for a bad
  argument. `get`, `tokens_of` and `tiers` return what the sequence holds.
- A span that's written as JSON and read back is the same span.

Each edit to the spans is checked against the rules at run time, before it's made. That check is
proved to accept it exactly when the whole sequence would obey them. `declare` would panic if a new
tier's blank spans failed it. A token edit needs no check, since it's proved never to break a rule.

The proofs are about calls that return, so they don't rule out a panic, and they say nothing about
time. Each is made for just one type of token, though the code never looks at a token. The claims
are in tiers.stet and proved.stet.

## What's only tested
Random edits under random tiers are compared with a slow, plain model (tests/model.tests), on short
texts and on recordings whose spans have millions of tokens. Those and the examples in tests/ check:
- that no call panics
- where one blank span ends and the next begins after `declare`, `add` or `join`
- which span a refusal names when several are in the way of an edit to the spans, and which
  argument it names when several are bad
- the text of a refusal
- that a copy has the same ids
- that a sequence can be saved and rebuilt, and what its JSON looks like

test/token_and_edge_limits.stet fails if token edits or moves of an edge get too slow, and
test/overlap_limits.stet fails if edits do where thousands of spans overlap. test/print_times.stet
prints how long the other calls take, but nothing fails if they get slower.

## How long a call takes
With a few tiers, and a million words and their syllables, an edit or a query of a few short spans
takes up to about 10 microseconds. Moving an edge takes about as long as moving a boundary that the
same spans use. These calls take longer:
- A call takes time for each span that it returns, changes, or would change if it weren't refused.
  Removing 80,000 words with their syllables, or giving each a blank syllable by `declare`, takes
  about 0.2 s. Declaring a dividing tier also looks at every other span.
- A token edit takes time for the tokens and spans at and after it, or just for those at it if it
  replaces by as many tokens. With 100,000 words of three syllables each, that's about a microsecond
  at the end, and 0.2 s at the very start. Of the spans that end before it, it only steps over those
  that start within 16 times their own length of it. Those are few unless a tier overlaps itself
  heavily there, and 100,000 of them add half a millisecond.
- Adding or removing a long span may look at every span under it, even if it changes none of them
  or is refused. So may a join or a move, at the spans that it passes over. Over 80,000 words, that
  takes up to about 30 ms for each tier of that size.
- Where many spans of one tier overlap, a call at or near that place looks at them all, a few times
  for each child tier. Moving a boundary that 4,000 of them share takes up to about 5 ms, however
  far it goes, and twice as many take about twice as long.
- Only a call that makes blank spans looks at those overlapping spans again for each that it makes.
  Declaring a tier that divides 5,000 windows, each over 1,000 tokens, takes about 0.1 s.
