// Decides whether a change keeps the tiers' rules. It relies on the spans having obeyed them
// before, and so only looks where the change could have broken one.

import ./change { Change }
import ./span_set { Extent, SpanSet }
import ./tier { Tier }

// A broken rule, with the spans as they would be after the change.
pub type Violation = overlap(changed: Extent, other: Extent)

pub fn find_violation(tiers: [Tier], before: SpanSet, change: Change) -> Violation? {
  for index, tier in tiers {
    if not tier.rule.may_overlap() and find_overlap(index, before, change) is some(found) {
      return found
    }
  }

  none
}

fn find_overlap(tier: Size, before: SpanSet, change: Change) -> Violation? {
  for _, span in change.written.by_id {
    changed = span.extent
    if changed.tier != tier { continue }
    others =
      change.overlapping(before, tier, changed.start, changed.end).filter(it => it != changed)
    if others.min_by(it => it.start) is some(other) { return :overlap(changed, other) }
  }

  none
}
