// Plans the removal of a span.

import ../change { Change }
import ../layout { Layout }
import ../lemmas/removing { removal_is_judged }
import ../lemmas/sound { orphans_lost_a_parent }
import ../meaning { is_blank, is_held, is_orphan, is_parent_tier }
import ../outcomes { is_removed, is_taken }
import ../refusals { blocks_removal }
import ../report { Refusal, is_refusal_of }
import ../rules
import ../span_set { Extent, SpanId, SpanSet }
import ../tier { descendants }

// Removes the span, and then goes down the tiers for those that are left with no parent. Blank ones
// always go, and the others go `with_children`.
pub fn plan_remove(layout: Layout, span: Extent, with_children: Bool, edit change: Change) {
  proved require change.touched.is_empty() and layout.spans.has(span)
  claim every after: SpanSet {
    if change.makes(layout.spans, after) { is_removed(layout, after, span, with_children) }
  }

  claim every refusal: Refusal {
    if is_refusal_of(layout, change, refusal) {
      blocks_removal(layout, span, with_children, refusal)
    }
  }

  change.remove(span.id)
  below = descendants(layout.tiers, span.tier)
  for at, (tier, parent) in below {
    invariant change.written.by_id.is_empty() and change.touched.has(span.id)
    invariant every id in change.touched {
      layout.spans.by_id.get(id) is some(it)
        and (id == span.id or below[..at].any(done => done.0 == it.extent.tier))
    }

    invariant every id, it in layout.spans.by_id {
      if below[..at].any(done => done.0 == it.extent.tier) {
        change.touched.has(id)
          == is_taken(layout, left => change.has(layout.spans, left), span, with_children, it)
      }
    }

    spec earlier = change
    proof orphans_lost_a_parent(layout, change)
    prove parent < tier and span.tier < tier and every done in below[..at] { done.0 < tier }
    remove_orphans(layout, tier, parent, with_children, edit change)
    prove every it: Extent {
      if it.tier < tier {
        change.has(layout.spans, it) == earlier.has(layout.spans, it)
      }
    }

    prove every it: Extent {
      if it.tier <= tier {
        is_orphan(left => change.has(layout.spans, left), layout.tiers, it)
          == is_orphan(left => earlier.has(layout.spans, left), layout.tiers, it)
      }
    }

    prove every id, it in layout.spans.by_id {
      if it.extent.tier == tier {
        change.touched.has(id)
          == is_taken(layout, left => earlier.has(layout.spans, left), span, with_children, it)
      }
    }
  }

  proof orphans_lost_a_parent(layout, change)
  prove every it: Extent {
    if layout.spans.has(it)
        and is_orphan(left => change.has(layout.spans, left), layout.tiers, it) {
      below.any(done => done.0 == it.tier)
    }
  }

  proof removal_is_judged(layout, change, span, with_children)
}

// Removes the spans of a tier that may go, and no longer have a parent.
fn remove_orphans(
  layout: Layout,
  tier: Size,
  parent: Size,
  with_children: Bool,
  edit change: Change,
) {
  proved require change.written.by_id.is_empty() and is_parent_tier(layout.tiers, parent, tier)
  claim change.written.by_id.is_empty()
  claim every id: SpanId {
    change.touched.has(id)
      == ((old change).touched.has(id)
        or (layout.spans.by_id.get(id) is some(it)
          and it.extent.tier == tier
          and (with_children or is_blank(layout.tiers, it))
          and not is_held(left => (old change).has(layout.spans, left), parent, it.extent)))
  }

  // Only a dividing tier has blank spans, so there may be nothing to look for.
  if not with_children and not layout.tiers[tier].rule.is_dividing() { return }
  children = rules.left_without_parent(tier, parent, layout.spans, change)
  for at, child in children {
    invariant change.written.by_id.is_empty()
    invariant every id: SpanId {
      change.touched.has(id)
        == ((old change).touched.has(id)
          or (layout.spans.by_id.get(id) is some(it)
            and children[..at].has(it.extent)
            and (with_children or is_blank(layout.tiers, it))))
    }

    if with_children or layout.tiers[tier].is_blank(layout.spans.by_id[child.id].label) {
      change.remove(child.id)
    }
  }
}
