// Plans the first spans of a new tier.

import ../change { Change }
import ../layout { Layout }

// Covers the parent tier with blank spans, on a dividing tier that's about to be declared.
pub fn fill_new_tier(layout: Layout, parent_tier: Size, edit change: Change) {
  proved require change.touched.is_empty() and change.next_id == layout.next_id
  claim only_fills_new_tier(layout, change)

  var edges = List<Size>()
  for _, span in layout.spans.by_id {
    if span.extent.tier == parent_tier { edges.extend([span.extent.start, span.extent.end]) }
  }

  edges.sort()
  edges.dedup()
  for i in 1..edges.size {
    invariant only_fills_new_tier(layout, change)

    if not layout.spans.overlapping(parent_tier, edges[i - 1], edges[i]).is_empty() {
      _ = change.create(layout.tiers.size, edges[i - 1], edges[i], "")
    }
  }
}

spec fn only_fills_new_tier(layout: Layout, change: Change) -> Bool {
  change.next_id >= layout.next_id and every id in change.touched {
    Int(id) >= layout.next_id
      and change.written.by_id.get(id) is some(span)
      and span.label == ""
      and span.extent.tier == layout.tiers.size
  }
}
