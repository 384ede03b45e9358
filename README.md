# tiers
A Stet package for marking one text or recording at several levels, such as turns, words and
syllables. A sequence of tokens carries named tiers of labeled spans. Each tier has a rule, and an
edit that would break one is refused, changes nothing, and names the span in the way.

Add it to a project with `stet add PATH_TO_THIS_FOLDER local/tiers`, and then:

```stet
import local/tiers { Sequence }

fn main() {
  var text = Sequence.new("banana bread".char_list())
  text.declare("words", :disjoint)
  text.declare("syllables", :divides("words"))

  banana = text.add("words", 0, 6, "banana")
  _ = text.add("words", 7, 12, "bread")
  _ = text.add("syllables", 0, 2, "ba")
  _ = text.add("syllables", 2, 6, "nana")

  text.move_boundary(6, 7)  // The word and its last syllable both grow.
  for span in text.inside("syllables", banana) { Console.print("{span}") }

  text.move_boundary(2, 9) catch refusal { Console.print("{refusal}") }
}
```
```
syllables "ba" at 0..2
syllables "nana" at 2..7
syllables "nana" at 2..7 is in the way: it would be left with no tokens
```
demo/main.stet is a longer program, which draws its tiers after each edit.

Tokens can be of any type. For a recording, `Sequence.new(List.filled(milliseconds, ()))` takes a
byte for each, or 3.6 MB an hour. A span covers the tokens from `start` up to but not including
`end`.

## Rules
| Rule | The tier's spans |
|-|-|
| `:overlapping` | may be anywhere |
| `:disjoint` | don't overlap each other |
| `:within(parent)` | each lie within one parent span, and don't overlap |
| `:overlapping_within(parent)` | each lie within one parent span |
| `:divides(parent)` | cover each parent span exactly, with no gaps or overlaps |

On a dividing tier, whatever you haven't marked yet is covered by **blank spans**, whose label is
`""`. They come and go with their parent, and give way to a span that you add.

## Edits
| Call | What it does |
|-|-|
| `declare(tier, rule)` | Adds a tier, at any time after its parent. |
| `add(tier, start, end, label)` | Adds a span, and returns its id. |
| `relabel(id, label)` | Changes a label. |
| `move_boundary(origin, target)` | Moves every start and end that's at `origin`, on every tier. |
| `split(id, position)` | Splits a span, and each span under it that straddles the cut. Both parts keep the label. The first keeps the id, and the second's is returned. |
| `join(first, second, label)` | Makes two spans of a tier, and any tokens between them, into one that has the first's id. Their children aren't joined. |
| `remove(id)` | Removes a span, unless that would leave a gap, or a child with no parent. |
| `remove_with_children(id)` | Also removes the spans that would be left with no parent. |

A call fails with a `Refusal`. If a span is in the way, that's `:blocked(obstacle, span)`, where the
obstacle is `:overlap`, `:parent`, `:child`, `:gap` or `:collapse`. A child that's added where there
is no parent at all gets `:no_parent(tier)`. The other cases are for bad arguments, and are listed
in core/report.stet.

## Queries
| Call | Returns the tier's spans that |
|-|-|
| `containing(tier, id)` | cover all of a span |
| `inside(tier, id)` | lie within a span |
| `overlapping(tier, id)` | share a token with a span |
| `following(tier, id)` | start at or after a span's end. With `limit: 1`, just the next |
| `spans_in(tier, start, end)` | share a token with a range |
| `spans(tier)` | exist |

The span can be on any tier, and is never in its own result. Results are copies, ordered by start,
then end, then age. `get(id)` and `tokens_of(id)` read one span. To save a sequence, write out its
`tokens`, `tiers()` and each tier's `spans`, and to load it, declare and add them in that order.

With a million words and their syllables, an edit or a query of a few spans takes 1 to 10
microseconds (test/scale.stet). Where many spans of one tier overlap at a place, a call there looks
at them all, once for each span that it changes.

## What's proved
- Every tier obeys its rule after every edit. Each edit is checked around the place that it changes,
  and that check is proved to accept it exactly when the whole sequence would obey the rules.
- A refused edit changes nothing.
- A boundary that's moved moves for every span that starts or ends there, and no other edge or label
  changes.
- A split leaves both parts of the span, and of each straddling child of a span that it cuts. Every
  other span stays where it was.
- The searches behind `containing`, `inside`, `overlapping`, `spans_in`, `spans` and `following`
  (without a limit) find all the spans that match, and no others.

## What's only tested
Random edits under random tiers are compared with a slow, plain model (tests/model.tests). That and
the examples in tests/ cover the rest:
- which span a refusal names, and that edits aren't refused for any other reason
- what `add`, `relabel`, `join` and the removals do, and where blank spans go
- that a split keeps the labels, and adds no spans but the second parts
- the step from a search to its result: the tier's name, the labels, the order, no repeats, and
  `following`'s limit
