// Plans the removal of a span.

import ../change { Change }
import ../layout { Layout }
import ../lemmas/removing {
  only_removes_orphans, plans_removal_on, removal_goes_on, removal_is_complete, removal_is_judged,
}
import ../meaning { is_blank, is_parent_tier }
import ../outcomes { is_removed }
import ../refusals { blocks_removal }
import ../report { Refusal, is_refusal_of }
import ../rules
import ../span_set { Extent, SpanId, SpanSet }
import ../tier { descendants }

// Removes the span, and then goes down the tiers for those that are left with no parent. Blank ones
// always go, and the others go `with_children`.
pub fn plan_remove(layout: Layout, span: Extent, with_children: Bool, edit change: Change) {
  proved require change.touched.is_empty() and layout.spans.has(span)
  claim every after: SpanSet {
    if change.makes(layout.spans, after) { is_removed(layout, after, span, with_children) }
  }

  claim every refusal: Refusal {
    if is_refusal_of(layout, change, refusal) {
      blocks_removal(layout, span, with_children, refusal)
    }
  }

  change.remove(span.id)
  below = descendants(layout.tiers, span.tier)
  for at, (tier, parent) in below {
    invariant plans_removal_on(layout, change, span, with_children, below[..at])

    spec earlier = change
    remove_orphans(layout, tier, parent, with_children, edit change)
    proof removal_goes_on(layout, earlier, change, span, with_children, below[..at], tier, parent)
  }

  proof removal_is_complete(layout, change, span, with_children, below)
  proof removal_is_judged(layout, change, span, with_children)
}

// Removes the spans of a tier that may go, and no longer have a parent.
fn remove_orphans(
  layout: Layout,
  tier: Size,
  parent: Size,
  with_children: Bool,
  edit change: Change,
) {
  proved require change.written.by_id.is_empty() and is_parent_tier(layout.tiers, parent, tier)
  claim only_removes_orphans(layout, old change, change, tier, parent, with_children)

  // Only a dividing tier has blank spans, so there may be nothing to look for.
  if not with_children and not layout.tiers[tier].rule.is_dividing() { return }
  children = rules.left_without_parent(tier, parent, layout.spans, change)
  for at, child in children {
    invariant change.written.by_id.is_empty()
    invariant every id: SpanId {
      change.touched.has(id)
        == ((old change).touched.has(id)
          or (layout.spans.by_id.get(id) is some(it)
            and children[..at].has(it.extent)
            and (with_children or is_blank(layout.tiers, it))))
    }

    if with_children or layout.tiers[tier].is_blank(layout.spans.by_id[child.id].label) {
      change.remove(child.id)
    }
  }
}
