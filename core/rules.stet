// Decides whether a change keeps the tiers' rules. It relies on the spans having obeyed them
// before, and so only looks where the change could have broken one.

import ./change { Change }
import ./span_set { Extent, SpanSet }
import ./tier { Tier }

// A broken rule, with the spans as they would be after the change.
pub type Violation =
  | overlap(changed: Extent, other: Extent)
  | orphan(child: Extent)  // No parent span contains it.

pub fn find_violation(tiers: [Tier], before: SpanSet, change: Change) -> Violation? {
  for index, tier in tiers {
    if tier.parent is some(parent) and find_orphan(index, parent, before, change) is some(found) {
      return found
    }

    if not tier.rule.may_overlap() and find_overlap(index, before, change) is some(found) {
      return found
    }
  }

  none
}

fn find_overlap(tier: Size, before: SpanSet, change: Change) -> Violation? {
  for _, span in change.written.by_id {
    changed = span.extent
    if changed.tier != tier { continue }
    others =
      change.overlapping(before, tier, changed.start, changed.end).filter(it => it != changed)
    if others.min_by(it => it.start) is some(other) { return :overlap(changed, other) }
  }

  none
}

fn find_orphan(tier: Size, parent_tier: Size, before: SpanSet, change: Change) -> Violation? {
  for _, span in change.written.by_id {
    child = span.extent
    if child.tier == tier and not has_parent(child, parent_tier, before, change) {
      return :orphan(child)
    }
  }

  for id in change.touched {
    former = before.by_id.get(id)?.extent else continue
    if former.tier != parent_tier { continue }
    (start, end) = lost_stretch(former, before, change)
    children = change.overlapping(before, tier, start, end)
    orphans = children.filter(it => not has_parent(it, parent_tier, before, change))
    if orphans.min_by(it => it.start) is some(child) { return :orphan(child) }
  }

  none
}

// Whether a span of the parent tier contains the child after the change.
pub fn has_parent(child: Extent, parent_tier: Size, before: SpanSet, change: Change) -> Bool {
  change.overlapping(before, parent_tier, child.start, child.start + 1)
    .any(it => it.contains(child))
}

// Returns the stretch of a former span that its tier may no longer hold in one piece.
fn lost_stretch(former: Extent, before: SpanSet, change: Change) -> (Size, Size) {
  at_start = change.overlapping(before, former.tier, former.start, former.start + 1)
  at_end = change.overlapping(before, former.tier, former.end - 1, former.end)
  unshared_stretch(former, at_start, at_end)
}

// Trims from a span what it shares with the spans that cover its first token and its last. Any part
// of the span that doesn't overlap the result is inside one of those, so splitting or stretching a
// long parent doesn't cost a look at all its children. The result may end before it starts.
fn unshared_stretch(span: Extent, at_start: [Extent], at_end: [Extent]) -> (Size, Size) {
  start = at_start.max_by(it => it.end)?.end else span.start
  end = at_end.min_by(it => it.start)?.start else span.end
  (start, end)
}
