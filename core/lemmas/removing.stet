// Takes a removal from its plan to its outcome, and to the span that its refusal names.

import ../change { Change }
import ../layout { Layout }
import ../meaning { crosses, is_blank, is_child, is_dividing, is_held, is_orphan, is_parent_tier }
import ../outcomes { is_removed, is_taken }
import ../refusals { blocks_removal, depends_on }
import ../report { Refusal, is_explanation, is_refusal_of }
import ../rules { Violation }
import ../span_set { Extent, SpanId, SpanSet }
import ./sound { dividers_are_aligned, layout_is_sound, orphans_lost_a_parent }

// What a removal's plan holds once it has been through the tiers that are `done`. Each is given
// with its parent.
pub spec fn plans_removal_on(
  layout: Layout,
  change: Change,
  span: Extent,
  with_children: Bool,
  done: [(Size, Size)],
) -> Bool {
  layout.spans.has(span)
    and change.written.by_id.is_empty()
    and change.touched.has(span.id)
    and (every id in change.touched {
      layout.spans.by_id.get(id) is some(it)
        and (id == span.id or done.any(pair => pair.0 == it.extent.tier))
    })
    and every id, it in layout.spans.by_id {
      if done.any(pair => pair.0 == it.extent.tier) {
        change.touched.has(id)
          == is_taken(layout, left => change.has(layout.spans, left), span, with_children, it)
      }
    }
}

// Whether all that `later` adds to `earlier` is to remove the tier's spans that may go, and have no
// parent.
pub spec fn only_removes_orphans(
  layout: Layout,
  earlier: Change,
  later: Change,
  tier: Int,
  parent: Int,
  with_children: Bool,
) -> Bool {
  later.written.by_id.is_empty() and every id: SpanId {
    later.touched.has(id)
      == (earlier.touched.has(id)
        or (layout.spans.by_id.get(id) is some(it)
          and it.extent.tier == tier
          and (with_children or is_blank(layout.tiers, it))
          and not is_held(left => earlier.has(layout.spans, left), parent, it.extent)))
  }
}

pub proof fn removal_goes_on(
  layout: Layout,
  earlier: Change,
  change: Change,
  span: Extent,
  with_children: Bool,
  done: [(Size, Size)],
  tier: Size,
  parent: Size,
) {
  require plans_removal_on(layout, earlier, span, with_children, done)
  require is_parent_tier(layout.tiers, parent, tier)
    and span.tier < tier
    and every pair in done { pair.0 < tier }
  require only_removes_orphans(layout, earlier, change, tier, parent, with_children)
  claim plans_removal_on(layout, change, span, with_children, done + [(tier, parent)])

  prove every it: Extent {
    if it.tier < tier {
      change.has(layout.spans, it) == earlier.has(layout.spans, it)
    }
  }

  prove every it: Extent {
    if it.tier <= tier {
      is_orphan(left => change.has(layout.spans, left), layout.tiers, it)
        == is_orphan(left => earlier.has(layout.spans, left), layout.tiers, it)
    }
  }

  prove every id, it in layout.spans.by_id {
    if it.extent.tier == tier {
      change.touched.has(id)
        == is_taken(layout, left => earlier.has(layout.spans, left), span, with_children, it)
    }
  }
}

// Only a tier under the span's can have orphans, so the plan needn't go through the others.
pub proof fn removal_is_complete(
  layout: Layout,
  change: Change,
  span: Extent,
  with_children: Bool,
  done: [(Size, Size)],
) {
  require plans_removal_on(layout, change, span, with_children, done)
  require every index, tier in layout.tiers {
    if tier.parent is some(parent) and (parent == span.tier or done.any(it => it.0 == parent)) {
      done.has((index, parent))
    }
  }

  claim plans_removal(layout, change, span, with_children)

  orphans_lost_a_parent(layout, change)
  prove every it: Extent {
    if layout.spans.has(it)
        and is_orphan(left => change.has(layout.spans, left), layout.tiers, it) {
      done.any(pair => pair.0 == it.tier)
    }
  }
}

spec fn plans_removal(layout: Layout, change: Change, span: Extent, with_children: Bool) -> Bool {
  layout.spans.has(span)
    and change.written.by_id.is_empty()
    and every id, it in layout.spans.by_id {
      change.touched.has(id)
        == is_taken(layout, left => change.has(layout.spans, left), span, with_children, it)
    }
}

pub proof fn removal_is_judged(layout: Layout, change: Change, span: Extent, with_children: Bool) {
  require plans_removal(layout, change, span, with_children)
  claim every after: SpanSet {
    if change.makes(layout.spans, after) { is_removed(layout, after, span, with_children) }
  } by {
    prove every it: Extent { after.has(it) == change.has(layout.spans, it) }
  }

  claim every refusal: Refusal {
    if is_refusal_of(layout, change, refusal) {
      blocks_removal(layout, span, with_children, refusal)
    }
  }

  prove every violation: Violation, refusal: Refusal {
    if violation.is_real(layout.tiers, layout.spans, change)
        and is_explanation(layout, violation, refusal) {
      blocks_removal(layout, span, with_children, refusal)
    }
  } by {
    removal_is_blocked(layout, change, span, with_children, violation, refusal)
  }
}

proof fn removal_is_blocked(
  layout: Layout,
  change: Change,
  span: Extent,
  with_children: Bool,
  violation: Violation,
  refusal: Refusal,
) {
  require plans_removal(layout, change, span, with_children)
  require violation.is_real(layout.tiers, layout.spans, change)
    and is_explanation(layout, violation, refusal)
  claim blocks_removal(layout, span, with_children, refusal)

  layout_is_sound(layout)
  match violation {
    :orphan(child) => {
      // With its children, the removal would have taken the orphan too.
      prove not with_children
      orphan_depends(layout, change, span, child)
    }
    :gap(parent, token) => {
      prove every it: Extent {
        if layout.spans.has(it)
            and is_dividing(layout.tiers, it.tier)
            and is_parent_tier(layout.tiers, parent.tier, it.tier)
            and it.start <= token < it.end {
          is_child(layout.tiers, it, parent) and (it == span or change.has(layout.spans, it))
        }
      }

      prove is_dividing(layout.tiers, span.tier) and is_child(layout.tiers, span, parent)
    }
    // Taking spans away can't make two of the others meet.
    :overlap(_, _) | :crossing(_, _) => {}
  }
}

proof fn orphan_depends(layout: Layout, change: Change, span: Extent, child: Extent) {
  decreases child.tier
  require plans_removal(layout, change, span, false)
  require layout.spans.has(child)
    and is_orphan(it => change.has(layout.spans, it), layout.tiers, child)
  claim depends_on(layout, child, span)

  prove every parent: Extent {
    if layout.spans.has(parent) and is_child(layout.tiers, child, parent) {
      depends_on(layout, child, span)
    }
  } by {
    if parent != span {
      orphan_depends(layout, change, span, parent)
      prove every other: Extent {
        if layout.spans.has(other) and other.tier == span.tier { not crosses(parent, other) }
      } by {
        dividers_are_aligned(layout, parent, other)
      }
    } else {
      prove every other: Extent {
        if layout.spans.has(other) and other.tier == span.tier and other != span {
          change.has(layout.spans, other)
        }
      } by {
        if not change.has(layout.spans, other) { orphan_depends(layout, change, span, other) }
      }
    }
  }
}
