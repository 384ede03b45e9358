# Notes

## Open questions about the spec
None.

## Rules that must always hold
1. Two spans never overlap on a tier that I said may not overlap itself.
2. Every span of a child tier lies within one span of its parent tier.
3. A tier that divides its parent covers each parent span exactly, with no gaps or overlaps.
4. A refused edit changes nothing, and names the span in the way. An edit isn't refused over a rule
   that it would keep.
5. Moving a boundary moves it for every span that uses it, on every tier, and moves nothing else.
6. Splitting a span also splits each of its children, and theirs, that straddles the cut.
7. A query returns all the spans that match, and no others.
8. Adding, removing, joining or splitting never loses a labeled span that the call doesn't name,
   unless it's `remove_with_children`.
9. Every tier obeys its rule after a token edit, and a refused one changes nothing, not even the
   tokens. No other call changes the tokens.
10. In a token edit, a span keeps exactly those of its old tokens that lie outside the edited range,
    and never gains an old token.
11. A token edit loses no span but a blank one unless I asked for that, and then it returns every
    such span.
12. Moving a span's edge moves only that edge, of that span and of those under it that share it.
    Every span keeps its id, tier and label, and a refused move changes nothing.
13. When I move a span's edge, no span under it leaves that edge of a parent that stays.
14. A span that's written as JSON and read back is the same span.

## Other rules that a user would notice
- A span covers at least one token, so there are no point annotations.
- A boundary is a place: all the spans that start or end at a position share it, even on unrelated
  tiers. Two that meet, by a move or a token edit, become one. Moving one span's edge takes it off
  its boundary, and makes it part of any that it lands on.
- A span's edge takes along the same edge of each child that has it at that position, and so on
  down. A child stays if it also shares that edge with a parent that stays, but any other second
  parent doesn't hold it back. Neighbors, parents and unrelated spans stay.
- Shrinking a span of a dividing tier is refused as a gap, and names the parent. If a span that
  moves would itself be left with a gap, the refusal may name that span, as it still is.
- Moving an edge is refused for an unknown span, or else a position outside the sequence, or else if
  a span would have no tokens or a tier's rule would break. Moving it to where it is changes nothing.
- Moving an edge is about as quick as moving a boundary.
- A parent tier may overlap itself. A child belongs to every parent span that contains it, and a
  dividing tier has a boundary at each edge of each parent span.
- Blank spans fill a dividing tier, from the moment that it's declared or a parent is added.
- A sequence never uses an id again. A copy of it has the same ids.
- An id means something only in its own sequence. One from another isn't refused, and may name an
  unrelated span. So may one from before a sequence was reloaded, or put back to an earlier copy.
- A tier can't be removed or renamed, and its rule can't change.
- Any span of a dividing tier whose label is "" counts as blank, even one that the user added or
  relabeled. Its id may go when it gives way.
- Blank spans only give way to `add`, to their parent's removal and to losing all their tokens. They
  block a move or a join as any span does, and two that touch aren't merged.
- `add` only cuts blank spans. It's refused if a new edge would fall inside a labeled span that has
  to line up with it, or inside a child, other than a blank one, of a blank span that it would cut.
- If several spans are in the way, the refusal names one. A span that a move would leave with no
  tokens comes first, and otherwise the broken rule is that of the tier that was declared earliest.
- An insertion shifts the boundaries after it. At its position, the new tokens go to the spans that
  end there, to those that start there, or by default to neither. Where that leaves them uncovered
  inside a parent, each dividing tier gets one new blank span. No span blocks an insertion.
- A replacement keeps the boundaries up to its start, and shifts those from its end on. One strictly
  inside stays, but no later than the end of the new tokens. A deletion replaces by no tokens.
- A span that a token edit would leave with no tokens blocks it, unless it's blank or its removal is
  asked for. Such spans are listed by tier, start, end and age, and a refusal names the first.
- A span that outlives a token edit keeps its id, tier and label.
- A token edit's time doesn't grow with the spans that end before it, except that it may step over a
  heap of overlapping spans that end just before it: those that start within 16 times their own
  length of it. At the very start of 100,000 words and their syllables, it takes well under a second.
