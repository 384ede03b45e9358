// Plans the join of two spans.

import ../change { Change }
import ../layout { Layout }
import ../lemmas/joining { join_goes_on, join_is_judged, plans_join }
import ../outcomes { is_joined }
import ../refusals { blocks_join }
import ../report { Refusal, is_refusal_of }
import ../span_set { Extent, SpanSet }
import ../tier { dividers }
import ./fill { fill_gaps }

// Stretches `kept` over `other` and any tokens between them, and removes `other`.
pub fn plan_join(layout: Layout, kept: Extent, other: Extent, label: Str, edit change: Change) {
  proved require change.touched.is_empty() and change.next_id == layout.next_id
  proved require layout.spans.has(kept)
    and layout.spans.has(other)
    and kept.tier == other.tier
    and kept != other
  claim every after: SpanSet {
    if change.makes(layout.spans, after) { is_joined(layout, after, kept, other, label) }
  }

  claim every refusal: Refusal {
    if is_refusal_of(layout, change, refusal) { blocks_join(layout, kept, other, refusal) }
  }

  change.remove(other.id)
  change.put(
    Extent { ..kept, start: min(kept.start, other.start), end: max(kept.end, other.end) },
    label,
  )
  (start, end) = (min(kept.end, other.end), max(kept.start, other.start))
  below = dividers(layout.tiers, kept.tier)
  for at, divider in below {
    invariant plans_join(layout, change, kept, other, label, below[..at])

    spec earlier = change
    fill_gaps(layout, divider, start, end, edit change)
    proof join_goes_on(layout, earlier, change, kept, other, label, below[..at], divider)
  }

  proof join_is_judged(layout, change, kept, other, label, below)
}
