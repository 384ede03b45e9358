# tiers
A Stet package for marking one text or recording at several levels, such as turns, words and
syllables. A sequence of tokens carries named tiers of labeled spans. Each tier has a rule, and an
edit that would break one is refused, changes nothing, and names the span in the way.

Add it to a project with `stet add PATH_TO_THIS_FOLDER local/tiers`, and then:

```stet
import local/tiers { Sequence }

fn main() {
  var text = Sequence.new("banana bread".char_list())
  text.declare("words", :disjoint)
  text.declare("syllables", :divides("words"))

  banana = text.add("words", 0, 6, "banana")
  _ = text.add("words", 7, 12, "bread")
  _ = text.add("syllables", 0, 2, "ba")
  _ = text.add("syllables", 2, 6, "nana")

  text.move_boundary(6, 7)  // The word and its last syllable both grow.
  for span in text.inside("syllables", banana) { Console.print("{span}") }

  text.move_boundary(2, 9) catch refusal { Console.print("{refusal}") }
}
```
```
syllables "ba" at 0..2
syllables "nana" at 2..7
syllables "nana" at 2..7 is in the way: it would be left with no tokens
```
demo/main.stet is a longer program, which draws its tiers after each edit.

Tokens can be of any type that owns its data, so use `Text` for words and not `Str`. For a
recording, `Sequence.new(List.filled(milliseconds, ()))` takes a byte for each, or 3.6 MB an hour. A
span covers the tokens from `start` up to but not including `end`.

## Rules
| Rule | The tier's spans |
|-|-|
| `:overlapping` | may be anywhere |
| `:disjoint` | don't overlap each other |
| `:within(parent)` | each lie within one parent span, and don't overlap |
| `:overlapping_within(parent)` | each lie within one parent span |
| `:divides(parent)` | cover each parent span exactly, with no gaps or overlaps |

On a dividing tier, whatever you haven't marked yet is covered by **blank spans**, whose label is
`""`. They come and go with their parent, and give way to a span that you add.

## Edits
| Call | What it does |
|-|-|
| `declare(tier, rule)` | Adds a tier, at any time after its parent. |
| `add(tier, start, end, label)` | Adds a span, and returns its id. |
| `relabel(id, label)` | Changes a label. |
| `move_boundary(origin, target)` | Moves every start and end that's at `origin`, on every tier. |
| `move_edge(id, edge, position)` | Moves one span's `:start` or `:end`, and the same edge of each of its children, and theirs, that has it at the same position, unless the child also shares it with a parent that stays. Every other span stays. |
| `split(id, position)` | Splits a span, and each span under it that straddles the cut. Both parts keep the label. The first keeps the id, and the second's is returned. |
| `join(first, second, label)` | Makes two spans of a tier, and any tokens between them, into one that has the first's id. Their children aren't joined. |
| `remove(id)` | Removes a span, unless that would leave a gap, or a child with no parent. |
| `remove_with_children(id)` | Also removes the spans that would be left with no parent. |

A call fails with a `Refusal`. If a span is in the way, that's `:blocked(obstacle, span)`, where the
obstacle is `:overlap`, `:parent`, `:child`, `:gap` or `:collapse`. A child that's added where there
is no parent at all gets `:no_parent(tier)`. The other cases are for bad arguments, and are listed
in core/report.stet.

Use `move_edge` to correct one span without dragging its neighbor, its parent or an unrelated span
that has an edge in the same place. In the first example, `text.move_edge(banana, :end, 6)` would
open the pause before "bread" again. A span of a dividing tier can't move by itself: shrinking it
would leave a `:gap`, and growing it would run into a neighbor or out of its parent. Move its
parent's edge, or use `move_boundary` between two syllables.

**A child belongs to every parent that contains it.** Where two turns overlap, nothing says whose
word it is, so splitting or moving one turn can still change a word in the other. It's best to give
each speaker tiers of their own.

**An id means something only in its own sequence.** One from another sequence isn't refused, and may
silently read, edit or remove an unrelated span. So may one from before a sequence was reloaded, or
put back to an earlier copy.

## Correcting the tokens
Every tier follows these edits, and each span that's left keeps its id, tier and label.

| Call | What it does |
|-|-|
| `insert_tokens(position, tokens, side)` | Puts tokens at a position. Later boundaries shift, so a span that straddles it grows. No span blocks it. |
| `replace_tokens(start, end, tokens)` | Puts any number of tokens in place of one or more. Boundaries from `end` on shift. One inside the range stays, but no later than the end of the new tokens. |
| `delete_tokens(start, end)` | Replaces them by none. |

`side` says which of the spans with an edge right at the position grow: `:before` for those that end
there, `:after` for those that start there, or `:neither`, which is the default. If that leaves the
new tokens inside a parent but uncovered on a tier that divides it, they get a blank span.

**Replace words one at a time.** Replacing several in one go keeps the boundaries between them by
position, whatever the new tokens say. If "I like" becomes "We all like", its words then cover "W"
and " all like".

A blank span that's left with no tokens just goes. Any other blocks the edit, with `:collapse`. Pass
`remove_emptied: true` to remove those too. The call then returns them as they were, ordered by tier
as declared, then by start, end and age. A refusal names the first of that list.

```stet
var text = Sequence.new("banana bread".char_list())
text.declare("words", :disjoint)
_ = text.add("words", 0, 6, "banana")
_ = text.add("words", 7, 12, "bread")

text.insert_tokens(7, "corn".char_list(), :after)  // "bread" is now at 7..16.
for span in text.delete_tokens(0, 7, remove_emptied: true) { Console.print("lost {span}") }
```
```
lost words "banana" at 0..6
```

A token edit takes time for the tokens and spans at and after it, or just for those at it if it
replaces by as many tokens. With 100,000 words of three syllables each, that's about a microsecond
at the end, and 0.2 s at the very start (test/token_and_edge_limits.stet). Of the spans that end before it, it only
steps over those that start within 16 times their own length of it. Those are few unless a tier
overlaps itself heavily there, and 100,000 of them add half a millisecond.

## Queries
| Call | Returns the tier's spans that |
|-|-|
| `containing(tier, id)` | cover all of a span |
| `inside(tier, id)` | lie within a span |
| `overlapping(tier, id)` | share a token with a span |
| `following(tier, id)` | start at or after a span's end. With `limit: 1`, just the next |
| `spans_in(tier, start, end)` | share a token with a range |
| `spans(tier)` | exist |

The span can be on any tier, and is never in its own result. Results are copies, ordered by start,
then end, then age. `get(id)` and `tokens_of(id)` read one span. To save a sequence, write out its
`tokens`, `tiers()` and each tier's `spans`, and to load it, declare and add them in that order.
The spans then get new ids, so don't save an id to find its span by later. The tiers and spans can
go in a JSON record of yours, where a span is written as
`{"id":1,"tier":"words","start":0,"end":6,"label":"banana"}`.

## Time
With a few tiers, and a million words and their syllables, an edit or a query of a few short spans
takes up to about 10 microseconds (test/print_times.stet). Besides token edits, these take longer:
- A call takes time for each span that it returns, changes, or would change if it weren't refused.
  Removing 80,000 words with their syllables, or giving each a blank syllable by `declare`, takes
  0.1 to 0.2 s. Declaring a dividing tier also looks at every other span.
- Adding or removing a long span may look at every span under it, even if it changes none of them
  or is refused. So may a join or a move, at the spans that it passes over. Over 80,000 words, that
  takes up to about 30 ms for each tier of that size.
- Where many spans of one tier overlap, a call at or near that place looks at them all, a few times
  for each child tier. Moving a boundary that 4,000 of them share takes about 5 ms, however far it
  goes, and twice as many take about twice as long (test/overlap_limits.stet).
- Only a call that makes blank spans looks at those overlapping spans again for each that it makes.
  Declaring a tier that divides 5,000 windows, each over 1,000 tokens, takes 0.1 to 0.2 s.

Moving an edge takes about as long as moving a boundary that the same spans use.

## What's proved
The claims are on the public calls in tiers.stet, and hold for any tiers, spans and arguments.
core/meaning.stet, core/outcomes.stet and core/refusals.stet define their terms.

**The rules.** Every tier obeys its rule after every edit. No span runs past the last token, no id
is used again, a tier that's been declared never changes, and only the three token edits change the
tokens.

**What an edit does.** A refused edit changes nothing. For one that's accepted:

| Call | Outcome | What can block it |
|-|-|-|
| `declare` | The tier is added. The only new spans are blank ones on it. | Nothing |
| `add` | The span is there, under the id that's returned. Nothing else changes but blank spans, on its own tier and on the tiers that divide it. A blank span's id never passes to a span outside it. | A span, other than a blank one, that it would overlap or have to cut. A parent that it would stick out of, or having no parent |
| `relabel` | That label changes, and nothing else. | Nothing |
| `move_boundary` | Every edge at the origin moves, and nothing else changes. | A span that would be left with no tokens, or one that doesn't move and would be part of a broken rule. The obstacle is never `:gap` |
| `move_edge` | That edge moves, as does the same edge of each child of a span that moves, if it's at the same position and isn't shared with a parent that stays. Nothing else changes. An edge can always stay where it is. | A span that would be left with no tokens is named first. Otherwise, a span that would be left with a gap, or one that doesn't move and would be part of another broken rule |
| `split` | The span is cut, as is each straddling child of a span that's cut. Each leaves just two parts, with its label. The id that's returned is the span's second part's, and nothing else changes. | Nothing |
| `join` | The first span covers both, with the new label, and the second is gone. Every other span stays, and only blank ones are added. | A third span that it would overlap, or a parent that it would stick out of |
| `remove` | The span goes, as do the blank spans that are left with no parent. Nothing else changes. | The parent that it divides, or a child that isn't blank and would have no parent |
| `remove_with_children` | The same, for all spans that are left with no parent. | The parent that it divides |
| `insert_tokens` | The tokens are there. Every span keeps its id, tier and label, with its edges where `side` puts them. Only `:neither` adds spans, which are blank and cover just the new tokens. | Nothing |
| `replace_tokens`, `delete_tokens` | The tokens are replaced, and the edges move as "Correcting the tokens" says. No span is added, and only those left with no tokens go. One that isn't blank goes only with `remove_emptied`, and the call returns all of those, in order. | Without `remove_emptied`, the first span that isn't blank and would be left with no tokens |

When a span's edge moves, no span under it leaves that edge of a parent that stays.

Through a token edit, a token outside the edited range stays in exactly the spans that it was in.

**Refusals.** An edit is only refused for a bad argument, or for what's in the last column. Then
the span that's named is really in the way, for the reason that's given, and is shown as it still is.

**Queries.** Each returns exactly the spans that match, once each and in order, with their tiers'
names and labels. With a limit, `following` returns the first that many. A query fails only for a
bad argument, which it names. `get`, `tokens_of` and `tiers` return what the sequence holds.

**Saving.** A span that's written as JSON and read back is the same span.

**Where the proofs stop.** They're about calls that return, so they don't rule out a panic, and say
nothing about time. Each is proved for just one type of token, though the code never looks at a
token.

## What's checked at run time
Each edit to the spans is checked against the rules before it's made, around the place that it
changes. That check is proved to accept it exactly when the whole sequence would obey them. A new
tier's blank spans go through the same check, and `declare` would panic if they failed it. A token
edit isn't checked, since it's proved never to break a rule.

## What's only tested
Random edits under random tiers are compared with a slow, plain model (tests/model.tests), on short
texts and on recordings whose spans have millions of tokens. That and the examples in tests/ cover
the rest:
- that no call panics, as it would if a refusal tried to name a span that isn't there yet
- where one blank span ends and the next begins after `declare`, `add` or `join`
- which span a refusal names when several are in the way, other than for a token edit
- the text of a refusal
- that a sequence can be saved and rebuilt, and the names of a span's fields in JSON

test/token_and_edge_limits.stet fails if token edits get too slow, or if moving an edge gets much slower than moving
a boundary. test/overlap_limits.stet fails if an edit to the spans gets too slow where thousands of them
overlap. test/print_times.stet prints how long the other calls take, but nothing fails if they get slower.
