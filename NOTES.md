# Notes

## Open questions about the spec
None.

## Rules that must always hold
The first four hold for every edit, whether it's to the spans or to the tokens.
1. Two spans never overlap on a tier that I said may not overlap itself.
2. Every span of a child tier lies within one span of its parent tier.
3. A tier that divides its parent covers each parent span exactly, with no gaps or overlaps.
4. A refused edit changes nothing, not even the tokens, and names the span in the way. An edit isn't
   refused over a rule that it would keep.
5. Moving a boundary moves it for every span that uses it, on every tier, and moves nothing else.
6. Moving a span's edge moves only that edge, of that span and of those under it that share it. No
   span under it leaves that edge of a parent that stays, and each keeps its id, tier and label.
7. Splitting a span also splits each of its children, and theirs, that straddles the cut.
8. No edit loses a span that isn't blank, unless the call names it or asks for that, by
   `remove_with_children` or `remove_emptied`. A token edit then returns every such span.
9. Only a token edit changes the tokens. A span then keeps exactly those of its old tokens that lie
   outside the edited range, and never gains an old token.
10. A query returns all the spans that match, and no others.
11. A span that's written as JSON and read back is the same span.

## Other rules that a user would notice
- Where parents overlap, a tier that divides them has a boundary at each edge of each of them.
- Any span of a dividing tier whose label is "" counts as blank, even one that the user added or
  relabeled. Its id may go when it gives way, but never passes to a span outside it.
- Blank spans only give way to `add`, to their parent's removal and to losing all their tokens. They
  block a move or a join as any span does, and two that touch aren't merged.
- `add` only cuts blank spans, on its own tier and on those that divide it. It's refused if a new
  edge would fall inside a labeled span that has to line up with it, or inside a child, other than a
  blank one, of a blank span that it would cut.
- An edge can always be moved to where it is, which changes nothing.
- A refusal shows a span as it still is. A move's refusal names one that stays, unless it would be
  left with no tokens or with a gap.
- Moving a boundary never leaves a gap. Shrinking a span of a dividing tier by its edge is refused
  as a gap, and names the parent.
- A bad argument is named before any span that's in the way, and of two bad ones, the first is.
- If several spans are in the way, the refusal names one. A span that a move would leave with no
  tokens comes first, and otherwise the broken rule is that of the tier that was declared earliest.
