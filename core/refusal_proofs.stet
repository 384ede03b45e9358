// Lemmas that take each edit from the rule that its plan breaks to what core/refusals.stet asks.

import ./change { Change }
import ./layout { Layout }
import ./meaning {
  collide, covers, crosses, has_gap, is_aligned, is_child, is_covered, is_disjoint, is_divider,
  is_dividing, is_exclusive, is_held, is_inside, is_misaligned, is_orphan, is_parent_tier,
  lies_within, obeys,
}
import ./outcomes { are_cut, are_reached, is_moved, is_moved_to, is_removed, is_taken }
import ./refusals { blocks_move, blocks_removal, can_move, depends_on, is_in_the_way }
import ./report { Refusal, is_explanation, is_refusal_of }
import ./rules { Violation }
import ./span_set { Extent, SpanId, SpanSet }

pub proof fn move_is_judged(layout: Layout, change: Change, origin: Int, target: Int) {
  require every id: SpanId {
    is_moved(layout.spans.by_id.get(id), change.get(layout.spans, id), origin, target)
  }

  claim layout.accepts(change) == can_move(layout, origin, target)
  claim every refusal: Refusal {
    if is_refusal_of(layout, change, refusal) { blocks_move(layout, origin, target, refusal) }
  }

  prove every it: Extent {
    change.has(layout.spans, it) == is_moved_to(layout.spans, origin, target, it)
  }

  prove every violation: Violation, refusal: Refusal {
    if violation.is_real(layout.tiers, layout.spans, change)
        and is_explanation(layout, violation, refusal) {
      blocks_move(layout, origin, target, refusal)
    }
  } by {
    move_is_blocked(layout, change, origin, target, violation, refusal)
  }
}

proof fn move_is_blocked(
  layout: Layout,
  change: Change,
  origin: Int,
  target: Int,
  violation: Violation,
  refusal: Refusal,
) {
  require every id: SpanId {
    is_moved(layout.spans.by_id.get(id), change.get(layout.spans, id), origin, target)
  }

  require every it: Extent {
    change.has(layout.spans, it) == is_moved_to(layout.spans, origin, target, it)
  }

  require violation.is_real(layout.tiers, layout.spans, change)
    and is_explanation(layout, violation, refusal)
  claim blocks_move(layout, origin, target, refusal)

  match violation {
    :overlap(_, other) => {
      prove is_in_the_way(
        it => is_moved_to(layout.spans, origin, target, it),
        layout.tiers,
        :overlap,
        other,
      )
    }
    :gap(parent, token) => {
      prove has_gap(
        it => is_moved_to(layout.spans, origin, target, it),
        layout.tiers,
        parent,
        token,
      )
      prove is_in_the_way(
        it => is_moved_to(layout.spans, origin, target, it),
        layout.tiers,
        :gap,
        parent,
      )
    }
    :crossing(child, parent) => {
      prove is_in_the_way(
        it => is_moved_to(layout.spans, origin, target, it),
        layout.tiers,
        :child,
        child,
      )
      prove is_in_the_way(
        it => is_moved_to(layout.spans, origin, target, it),
        layout.tiers,
        :parent,
        parent,
      )
    }
    :orphan(child) => {
      prove is_orphan(it => is_moved_to(layout.spans, origin, target, it), layout.tiers, child)
      prove is_in_the_way(
        it => is_moved_to(layout.spans, origin, target, it),
        layout.tiers,
        :child,
        child,
      )
      prove layout.spans.by_id.get(child.id) is some(was)
        and layout.spans.has(was.extent)
        and not is_orphan(it => layout.spans.has(it), layout.tiers, was.extent)
      prove refusal is :blocked(_, _)
      if refusal is :blocked(:parent, span) {
        prove change.get(layout.spans, span.id) is some(parent)
          and change.has(layout.spans, parent.extent)
          and parent.extent.id == span.id
          and crosses(child, parent.extent)
        prove change.get(layout.spans, span.id) is some(parent)
          and is_in_the_way(
            it => is_moved_to(layout.spans, origin, target, it),
            layout.tiers,
            :parent,
            parent.extent,
          )
      }
    }
  }
}

pub proof fn split_keeps_rules(
  layout: Layout,
  change: Change,
  span: Extent,
  position: Int,
  wholes: [Extent],
) {
  require layout.spans.has(span) and span.start < position < span.end
  require are_reached(layout, span, position, wholes)
  require are_cut(layout, it => change.get(layout.spans, it), wholes, position)
  require change.next_id == layout.next_id + wholes.size
  claim layout.accepts(change)

  prove every it in wholes { layout.spans.has(it) and it.start < position < it.end }
  prove every it: Extent {
    if change.has(layout.spans, it) { is_piece(layout, position, wholes, it) }
  }

  prove every at, it in wholes {
    change.has(layout.spans, Extent { ..it, end: position }) and change.has(layout.spans, Extent {
      ..it,
      id: SpanId(layout.next_id + at),
      start: position,
    })
  }

  prove every it: Extent {
    if layout.spans.has(it) and not wholes.has(it) { change.has(layout.spans, it) }
  }

  prove every part: Extent, whole: Extent {
    if layout.spans.has(whole)
        and is_inside(part, whole)
        and not (wholes.has(whole) and part.start < position < part.end) {
      is_held(it => change.has(layout.spans, it), whole.tier, part)
    }
  }

  prove every token: Size, whole: Extent {
    if layout.spans.has(whole) and whole.start <= token < whole.end {
      is_covered(it => change.has(layout.spans, it), whole.tier, token)
    }
  }

  prove every index, tier in layout.tiers {
    obeys(it => change.has(layout.spans, it), index, tier)
  } by {
    prove obeys(it => layout.spans.has(it), index, tier)
    prove if is_exclusive(layout.tiers, index) {
      is_disjoint(it => change.has(layout.spans, it), index)
    }

    if tier.parent is some(parent) {
      prove lies_within(it => layout.spans.has(it), index, parent)
      prove lies_within(it => change.has(layout.spans, it), index, parent)
      if tier.rule is :divides(_) {
        prove is_aligned(it => change.has(layout.spans, it), index, parent)
        prove covers(it => change.has(layout.spans, it), index, parent)
      }
    }
  }
}

// Whether a span is one that the split leaves alone, or a part of one that it cuts.
spec fn is_piece(layout: Layout, position: Int, wholes: [Extent], it: Extent) -> Bool {
  (layout.spans.has(it) and not wholes.has(it)) or any at, whole in wholes {
    it.tier == whole.tier
      and ((it.id == whole.id and it.start == whole.start and it.end == position)
        or (Int(it.id) == layout.next_id + at and it.start == position and it.end == whole.end))
  }
}

pub proof fn relabel_keeps_rules(layout: Layout, change: Change) {
  require every it: Extent { change.has(layout.spans, it) == layout.spans.has(it) }
  claim layout.accepts(change)
}

// The rules that the layout obeys, in terms of single spans.
spec fn is_sound(layout: Layout) -> Bool {
  (every a: Extent, b: Extent {
    if layout.spans.has(a) and layout.spans.has(b) {
      not collide(layout.tiers, a, b) and not is_misaligned(layout.tiers, a, b)
    }
  })
    and (every it: Extent {
      if layout.spans.has(it) {
        not is_orphan(other => layout.spans.has(other), layout.tiers, it)
      }
    })
    and every it: Extent, tier: Size, token: Size {
      if layout.spans.has(it)
          and is_dividing(layout.tiers, tier)
          and is_parent_tier(layout.tiers, it.tier, tier)
          and it.start <= token < it.end {
        is_covered(other => layout.spans.has(other), tier, token)
      }
    }
}

proof fn layout_is_sound(layout: Layout) { claim is_sound(layout) }

spec fn plans_removal(layout: Layout, change: Change, span: Extent, with_children: Bool) -> Bool {
  layout.spans.has(span)
    and change.written.by_id.is_empty()
    and every id, it in layout.spans.by_id {
      change.touched.has(id)
        == is_taken(layout, left => change.has(layout.spans, left), span, with_children, it)
    }
}

pub proof fn removal_is_judged(layout: Layout, change: Change, span: Extent, with_children: Bool) {
  require plans_removal(layout, change, span, with_children)
  claim every after: SpanSet {
    if change.makes(layout.spans, after) { is_removed(layout, after, span, with_children) }
  } by {
    prove every it: Extent { after.has(it) == change.has(layout.spans, it) }
  }

  claim every refusal: Refusal {
    if is_refusal_of(layout, change, refusal) {
      blocks_removal(layout, span, with_children, refusal)
    }
  }

  prove every violation: Violation, refusal: Refusal {
    if violation.is_real(layout.tiers, layout.spans, change)
        and is_explanation(layout, violation, refusal) {
      blocks_removal(layout, span, with_children, refusal)
    }
  } by {
    removal_is_blocked(layout, change, span, with_children, violation, refusal)
  }
}

proof fn removal_is_blocked(
  layout: Layout,
  change: Change,
  span: Extent,
  with_children: Bool,
  violation: Violation,
  refusal: Refusal,
) {
  require plans_removal(layout, change, span, with_children)
  require violation.is_real(layout.tiers, layout.spans, change)
    and is_explanation(layout, violation, refusal)
  claim blocks_removal(layout, span, with_children, refusal)

  layout_is_sound(layout)
  match violation {
    :orphan(child) => {
      prove not with_children
      orphan_depends(layout, change, span, child)
    }
    :gap(parent, token) => {
      prove every it: Extent {
        if layout.spans.has(it)
            and is_dividing(layout.tiers, it.tier)
            and is_parent_tier(layout.tiers, parent.tier, it.tier)
            and it.start <= token < it.end {
          is_child(layout.tiers, it, parent) and (it == span or change.has(layout.spans, it))
        }
      }

      prove is_dividing(layout.tiers, span.tier) and is_child(layout.tiers, span, parent)
    }
    else => { prove false }
  }
}

proof fn orphan_depends(layout: Layout, change: Change, span: Extent, child: Extent) {
  decreases child.tier
  require plans_removal(layout, change, span, false)
  require layout.spans.has(child)
    and is_orphan(it => change.has(layout.spans, it), layout.tiers, child)
  claim depends_on(layout, child, span)

  layout_is_sound(layout)
  prove every parent: Extent {
    if layout.spans.has(parent) and is_child(layout.tiers, child, parent) {
      depends_on(layout, child, span)
    }
  } by {
    prove change.touched.has(parent.id)
    if parent != span {
      orphan_depends(layout, change, span, parent)
      prove is_divider(layout.tiers, parent.tier, span.tier)
      prove every other: Extent {
        if layout.spans.has(other) and other.tier == span.tier { not crosses(parent, other) }
      } by {
        dividers_are_aligned(layout, parent, other)
      }
    } else {
      prove every other: Extent {
        if layout.spans.has(other) and other.tier == span.tier and other != span {
          change.has(layout.spans, other)
        }
      } by {
        if not change.has(layout.spans, other) { orphan_depends(layout, change, span, other) }
      }
    }
  }
}

proof fn dividers_are_aligned(layout: Layout, part: Extent, top: Extent) {
  decreases part.tier
  require layout.spans.has(part)
    and layout.spans.has(top)
    and is_divider(layout.tiers, part.tier, top.tier)
  claim not crosses(part, top)

  layout_is_sound(layout)
  prove every parent: Extent {
    if layout.spans.has(parent) and is_child(layout.tiers, part, parent) { not crosses(part, top) }
  } by {
    if parent.tier != top.tier { dividers_are_aligned(layout, parent, top) }
  }
}

pub proof fn orphans_lost_a_parent(layout: Layout, change: Change) {
  claim every child: Extent {
    if layout.spans.has(child)
        and is_orphan(it => change.has(layout.spans, it), layout.tiers, child) {
      any parent: Extent {
        layout.spans.has(parent)
          and change.touched.has(parent.id)
          and is_child(layout.tiers, child, parent)
      }
    }
  }

  layout_is_sound(layout)
}
