// Shows that a split's plan breaks no rule.

import ../change { Change }
import ../layout { Layout }
import ../meaning {
  covers, is_covered, is_disjoint, is_exclusive, is_held, is_inside, lies_within, obeys,
}
import ../outcomes { are_cut, are_reached }
import ../span_set { Extent, SpanId }

pub proof fn split_keeps_rules(
  layout: Layout,
  change: Change,
  span: Extent,
  position: Int,
  wholes: [Extent],
) {
  require layout.spans.has(span) and span.start < position < span.end
  require are_reached(layout, span, position, wholes)
  require are_cut(layout, it => change.get(layout.spans, it), wholes, position)
  require change.next_id == layout.next_id + wholes.size
  claim layout.accepts(change)

  prove every it in wholes { layout.spans.has(it) and it.start < position < it.end }
  prove every it: Extent {
    if change.has(layout.spans, it) { is_piece(layout, position, wholes, it) }
  }

  prove every at, it in wholes {
    change.has(layout.spans, Extent { ..it, end: position }) and change.has(layout.spans, Extent {
      ..it,
      id: SpanId(layout.next_id + at),
      start: position,
    })
  }

  prove every it: Extent {
    if layout.spans.has(it) and not wholes.has(it) { change.has(layout.spans, it) }
  }

  prove every part: Extent, whole: Extent {
    if layout.spans.has(whole)
        and is_inside(part, whole)
        and not (wholes.has(whole) and part.start < position < part.end) {
      is_held(it => change.has(layout.spans, it), whole.tier, part)
    }
  }

  prove every token: Size, whole: Extent {
    if layout.spans.has(whole) and whole.start <= token < whole.end {
      is_covered(it => change.has(layout.spans, it), whole.tier, token)
    }
  }

  prove every index, tier in layout.tiers {
    obeys(it => change.has(layout.spans, it), index, tier)
  } by {
    prove obeys(it => layout.spans.has(it), index, tier)
    prove if is_exclusive(layout.tiers, index) {
      is_disjoint(it => change.has(layout.spans, it), index)
    }

    if tier.parent is some(parent) {
      prove lies_within(it => layout.spans.has(it), index, parent)
      prove lies_within(it => change.has(layout.spans, it), index, parent)
      if tier.rule is :divides(_) {
        prove covers(it => change.has(layout.spans, it), index, parent)
      }
    }
  }
}

// Whether a span is one that the split leaves alone, or a part of one that it cuts.
spec fn is_piece(layout: Layout, position: Int, wholes: [Extent], it: Extent) -> Bool {
  (layout.spans.has(it) and not wholes.has(it)) or any at, whole in wholes {
    it.tier == whole.tier
      and ((it.id == whole.id and it.start == whole.start and it.end == position)
        or (Int(it.id) == layout.next_id + at and it.start == position and it.end == whole.end))
  }
}
