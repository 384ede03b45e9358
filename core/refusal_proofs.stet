// Lemmas that take each edit from the rule that its plan breaks to what core/refusals.stet asks.

import ./change { Change }
import ./layout { Layout }
import ./meaning {
  crosses, has_gap, is_orphan, is_held, is_inside, is_covered, is_disjoint, lies_within, is_aligned,
  covers, obeys, is_parent_tier, is_dividing, is_exclusive,
}
import ./outcomes { are_cut, are_reached, is_moved, is_moved_to }
import ./refusals { blocks_move, can_move, is_in_the_way }
import ./report { Refusal, is_explanation, is_refusal_of, is_shown }
import ./rules { Violation }
import ./span_set { Extent, SpanId }

pub proof fn move_is_judged(layout: Layout, change: Change, origin: Int, target: Int) {
  require every id: SpanId {
    is_moved(layout.spans.by_id.get(id), change.get(layout.spans, id), origin, target)
  }

  claim layout.accepts(change) == can_move(layout, origin, target)
  claim every refusal: Refusal {
    if is_refusal_of(layout, change, refusal) { blocks_move(layout, origin, target, refusal) }
  }

  prove every it: Extent {
    change.has(layout.spans, it) == is_moved_to(layout.spans, origin, target, it)
  }

  prove every violation: Violation, refusal: Refusal {
    if violation.is_real(layout.tiers, layout.spans, change)
        and is_explanation(layout, violation, refusal) {
      blocks_move(layout, origin, target, refusal)
    }
  } by {
    move_is_blocked(layout, change, origin, target, violation, refusal)
  }
}

proof fn move_is_blocked(
  layout: Layout,
  change: Change,
  origin: Int,
  target: Int,
  violation: Violation,
  refusal: Refusal,
) {
  require every id: SpanId {
    is_moved(layout.spans.by_id.get(id), change.get(layout.spans, id), origin, target)
  }

  require every it: Extent {
    change.has(layout.spans, it) == is_moved_to(layout.spans, origin, target, it)
  }

  require violation.is_real(layout.tiers, layout.spans, change)
    and is_explanation(layout, violation, refusal)
  claim blocks_move(layout, origin, target, refusal)

  match violation {
    :overlap(_, other) => {
      prove is_in_the_way(
        it => is_moved_to(layout.spans, origin, target, it),
        layout.tiers,
        :overlap,
        other,
      )
    }
    :gap(parent, token) => {
      prove has_gap(
        it => is_moved_to(layout.spans, origin, target, it),
        layout.tiers,
        parent,
        token,
      )
      prove is_in_the_way(
        it => is_moved_to(layout.spans, origin, target, it),
        layout.tiers,
        :gap,
        parent,
      )
    }
    :crossing(child, parent) => {
      prove is_in_the_way(
        it => is_moved_to(layout.spans, origin, target, it),
        layout.tiers,
        :child,
        child,
      )
      prove is_in_the_way(
        it => is_moved_to(layout.spans, origin, target, it),
        layout.tiers,
        :parent,
        parent,
      )
    }
    :orphan(child) => {
      prove is_orphan(it => is_moved_to(layout.spans, origin, target, it), layout.tiers, child)
      prove is_in_the_way(
        it => is_moved_to(layout.spans, origin, target, it),
        layout.tiers,
        :child,
        child,
      )
      prove layout.spans.by_id.get(child.id) is some(was)
        and layout.spans.has(was.extent)
        and not is_orphan(it => layout.spans.has(it), layout.tiers, was.extent)
      prove refusal is :blocked(_, _)
      if refusal is :blocked(:parent, span) {
        prove change.get(layout.spans, span.id) is some(parent)
          and change.has(layout.spans, parent.extent)
          and parent.extent.id == span.id
          and crosses(child, parent.extent)
        prove change.get(layout.spans, span.id) is some(parent)
          and is_in_the_way(
            it => is_moved_to(layout.spans, origin, target, it),
            layout.tiers,
            :parent,
            parent.extent,
          )
      }
    }
  }
}

pub proof fn split_keeps_rules(
  layout: Layout,
  change: Change,
  span: Extent,
  position: Int,
  wholes: [Extent],
) {
  require layout.spans.has(span) and span.start < position < span.end
  require are_reached(layout, span, position, wholes)
  require are_cut(layout, it => change.get(layout.spans, it), wholes, position)
  require change.next_id == layout.next_id + wholes.size
  claim layout.accepts(change)

  prove every it in wholes { layout.spans.has(it) and it.start < position < it.end }
  prove every it: Extent {
    if change.has(layout.spans, it) { is_piece(layout, position, wholes, it) }
  }

  prove every at, it in wholes {
    change.has(layout.spans, Extent { ..it, end: position }) and change.has(layout.spans, Extent {
      ..it,
      id: SpanId(layout.next_id + at),
      start: position,
    })
  }

  prove every it: Extent {
    if layout.spans.has(it) and not wholes.has(it) { change.has(layout.spans, it) }
  }

  prove every part: Extent, whole: Extent {
    if layout.spans.has(whole)
        and is_inside(part, whole)
        and not (wholes.has(whole) and part.start < position < part.end) {
      is_held(it => change.has(layout.spans, it), whole.tier, part)
    }
  }

  prove every token: Size, whole: Extent {
    if layout.spans.has(whole) and whole.start <= token < whole.end {
      is_covered(it => change.has(layout.spans, it), whole.tier, token)
    }
  }

  prove every index, tier in layout.tiers {
    obeys(it => change.has(layout.spans, it), index, tier)
  } by {
    prove obeys(it => layout.spans.has(it), index, tier)
    prove if is_exclusive(layout.tiers, index) {
      is_disjoint(it => change.has(layout.spans, it), index)
    }

    if tier.parent is some(parent) {
      prove lies_within(it => layout.spans.has(it), index, parent)
      prove lies_within(it => change.has(layout.spans, it), index, parent)
      if tier.rule is :divides(_) {
        prove is_aligned(it => change.has(layout.spans, it), index, parent)
        prove covers(it => change.has(layout.spans, it), index, parent)
      }
    }
  }
}

// Whether a span is one that the split leaves alone, or a part of one that it cuts.
spec fn is_piece(layout: Layout, position: Int, wholes: [Extent], it: Extent) -> Bool {
  (layout.spans.has(it) and not wholes.has(it)) or any at, whole in wholes {
    it.tier == whole.tier
      and ((it.id == whole.id and it.start == whole.start and it.end == position)
        or (Int(it.id) == layout.next_id + at and it.start == position and it.end == whole.end))
  }
}
