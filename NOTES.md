# Notes

## Open questions about the spec
- **Is a boundary a place, or a thing that spans are attached to?** Here it's a place: all the spans
  that start or end at a position share it, even on unrelated tiers. So once a boundary is moved onto
  another, moving it back takes both along.
- **May a parent tier overlap itself?** Here it may. A child belongs to every parent span that
  contains it, and a dividing tier has a boundary at each edge of each parent span.
- **What divides a parent that nobody has divided yet?** Here a blank span does, so that the rule
  holds from the moment that the tier is declared or the parent is added.
- **Should a blank span give way to a move or a join?** Here it blocks them as any span does, and two
  that touch aren't merged. So after a word is split and joined again, its end can't move back past
  the old cut until its two blank syllables are joined. They could go silently instead, but a user's
  unlabeled cuts would go with them.
- **Should an id from another sequence be refused?** Here each sequence counts its ids from 1, so
  such an id may silently edit an unrelated span. So may one from before a sequence was reloaded, or
  put back to an earlier copy. To refuse it, each sequence would need an identity of its own.
- **Can the tokens change?** The spec lists no such edit, so here they can't.

## Rules that must always hold
1. Two spans never overlap on a tier that I said may not overlap itself.
2. Every span of a child tier lies within one span of its parent tier.
3. A tier that divides its parent covers each parent span exactly, with no gaps or overlaps.
4. A refused edit changes nothing, and names the span in the way. An edit isn't refused over a rule
   that it would keep.
5. Moving a boundary moves it for every span that uses it, on every tier, and moves nothing else.
6. Splitting a span also splits each of its children, and theirs, that straddles the cut.
7. A query returns all the spans that match, and no others.
8. Adding, removing, joining or splitting never loses a labeled span that the call doesn't name,
   unless it's `remove_with_children`.

## Other rules that a user would notice
- A span covers at least one token, so there are no point annotations.
- A sequence never uses an id again. A copy of it has the same ids.
- A tier can't be removed or renamed, and its rule can't change.
- Any span of a dividing tier whose label is "" counts as blank, even one that the user added or
  relabeled. Its id may go when it gives way.
- Blank spans only give way to `add` and to their parent's removal.
- `add` only cuts blank spans. It's refused if a new edge would fall inside a labeled span that has
  to line up with it, or inside a child, other than a blank one, of a blank span that it would cut.
- A boundary that's moved onto another becomes one with it. To move just one span's edge away, split
  the span and remove a part, or add a span and join the two.
- If several spans are in the way, the refusal names one. A span that a move would leave with no
  tokens comes first, and otherwise the broken rule is that of the tier that was declared earliest.
