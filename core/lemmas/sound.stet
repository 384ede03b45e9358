// What follows from the rules that every layout obeys, in the forms that the other lemmas use.

import ../change { Change, agree_on }
import ../layout { Layout }
import ../meaning {
  are_apart, collide, crosses, is_child, is_covered, is_divider, is_dividing, is_misaligned,
  is_orphan, is_parent_tier, is_vacant,
}
import ../span_set { Extent, SpanId }

// The rules that the layout obeys, in terms of single spans.
pub spec fn is_sound(layout: Layout) -> Bool {
  (every a: Extent, b: Extent {
    if layout.spans.has(a) and layout.spans.has(b) {
      not collide(layout.tiers, a, b) and not is_misaligned(layout.tiers, a, b)
    }
  })
    and (every it: Extent {
      if layout.spans.has(it) {
        not is_orphan(other => layout.spans.has(other), layout.tiers, it)
      }
    })
    and every it: Extent, tier: Size, token: Size {
      if layout.spans.has(it)
          and is_dividing(layout.tiers, tier)
          and is_parent_tier(layout.tiers, it.tier, tier)
          and it.start <= token < it.end {
        is_covered(other => layout.spans.has(other), tier, token)
      }
    }
}

pub proof fn layout_is_sound(layout: Layout) { claim is_sound(layout) }

// Where a span was before an edit that moved it.
pub spec fn source(before: Layout, span: Extent) -> Extent {
  before.spans.by_id.get(span.id)?.extent else span
}

pub proof fn relabel_keeps_rules(layout: Layout, change: Change) {
  require every it: Extent { change.has(layout.spans, it) == layout.spans.has(it) }
  claim layout.accepts(change)
}

pub proof fn orphans_lost_a_parent(layout: Layout, change: Change) {
  claim every child: Extent {
    if layout.spans.has(child)
        and is_orphan(it => change.has(layout.spans, it), layout.tiers, child) {
      any parent: Extent {
        layout.spans.has(parent)
          and change.touched.has(parent.id)
          and is_child(layout.tiers, child, parent)
      }
    }
  }
}

pub proof fn dividers_are_aligned(layout: Layout, part: Extent, top: Extent) {
  decreases part.tier
  require layout.spans.has(part)
    and layout.spans.has(top)
    and is_divider(layout.tiers, part.tier, top.tier)
  claim not crosses(part, top)

  prove every parent: Extent {
    if layout.spans.has(parent) and is_child(layout.tiers, part, parent) { not crosses(part, top) }
  } by {
    if parent.tier != top.tier { dividers_are_aligned(layout, parent, top) }
  }
}

// Where a dividing tier has no span, its parent has none either.
pub proof fn vacancy_goes_up(layout: Layout, tier: Size, part: Extent, parent: Extent) {
  require is_dividing(layout.tiers, tier) and is_parent_tier(layout.tiers, parent.tier, tier)
  require layout.spans.has(parent)
  require every it: Extent {
    if layout.spans.has(it) and it.tier == tier { are_apart(it, part) }
  }

  claim are_apart(parent, part)
}

// Whether the only difference between two changes is some blank spans, which fill vacant places on
// a tier and don't overlap.
pub spec fn only_adds_blanks(
  layout: Layout,
  earlier: Change,
  later: Change,
  tier: Int,
  start: Int,
  end: Int,
) -> Bool {
  (every id: SpanId {
    agree_on(earlier, later, id)
      or (Int(id) >= earlier.next_id
        and later.written.by_id.get(id) is some(span)
        and span.label == ""
        and span.extent.tier == tier
        and is_vacant(it => earlier.has(layout.spans, it), tier, start, end, span.extent))
  })
    and every a: Extent, b: Extent {
      if later.written.has(a)
          and later.written.has(b)
          and Int(a.id) >= earlier.next_id
          and Int(b.id) >= earlier.next_id {
        a == b or are_apart(a, b)
      }
    }
}
