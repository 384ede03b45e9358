// Takes a move from the rule that its plan breaks to the span that its refusal names.

import ../change { Change }
import ../layout { Layout }
import ../meaning { crosses, has_gap, is_orphan }
import ../outcomes { is_moved, is_moved_to }
import ../refusals { blocks_move, can_move, is_in_the_way }
import ../report { Refusal, is_explanation, is_refusal_of }
import ../rules { Violation }
import ../span_set { Extent, SpanId }

pub proof fn move_is_judged(layout: Layout, change: Change, origin: Int, target: Int) {
  require every id: SpanId {
    is_moved(layout.spans.by_id.get(id), change.get(layout.spans, id), origin, target)
  }

  claim layout.accepts(change) == can_move(layout, origin, target)
  claim every refusal: Refusal {
    if is_refusal_of(layout, change, refusal) { blocks_move(layout, origin, target, refusal) }
  }

  prove every it: Extent {
    change.has(layout.spans, it) == is_moved_to(layout.spans, origin, target, it)
  }

  prove every violation: Violation, refusal: Refusal {
    if violation.is_real(layout.tiers, layout.spans, change)
        and is_explanation(layout, violation, refusal) {
      blocks_move(layout, origin, target, refusal)
    }
  } by {
    move_is_blocked(layout, change, origin, target, violation, refusal)
  }
}

proof fn move_is_blocked(
  layout: Layout,
  change: Change,
  origin: Int,
  target: Int,
  violation: Violation,
  refusal: Refusal,
) {
  require every id: SpanId {
    is_moved(layout.spans.by_id.get(id), change.get(layout.spans, id), origin, target)
  }

  require every it: Extent {
    change.has(layout.spans, it) == is_moved_to(layout.spans, origin, target, it)
  }

  require violation.is_real(layout.tiers, layout.spans, change)
    and is_explanation(layout, violation, refusal)
  claim blocks_move(layout, origin, target, refusal)

  match violation {
    :overlap(_, other) => {
      prove is_in_the_way(
        it => is_moved_to(layout.spans, origin, target, it),
        layout.tiers,
        :overlap,
        other,
      )
    }
    :gap(parent, token) => {
      prove has_gap(
        it => is_moved_to(layout.spans, origin, target, it),
        layout.tiers,
        parent,
        token,
      )
      prove is_in_the_way(
        it => is_moved_to(layout.spans, origin, target, it),
        layout.tiers,
        :gap,
        parent,
      )
    }
    :crossing(child, parent) => {
      prove is_in_the_way(
        it => is_moved_to(layout.spans, origin, target, it),
        layout.tiers,
        :child,
        child,
      )
      prove is_in_the_way(
        it => is_moved_to(layout.spans, origin, target, it),
        layout.tiers,
        :parent,
        parent,
      )
    }
    :orphan(child) => {
      prove is_orphan(it => is_moved_to(layout.spans, origin, target, it), layout.tiers, child)
      prove is_in_the_way(
        it => is_moved_to(layout.spans, origin, target, it),
        layout.tiers,
        :child,
        child,
      )
      prove layout.spans.by_id.get(child.id) is some(was)
        and layout.spans.has(was.extent)
        and not is_orphan(it => layout.spans.has(it), layout.tiers, was.extent)
      prove refusal is :blocked(_, _)
      if refusal is :blocked(:parent, span) {
        prove change.get(layout.spans, span.id) is some(parent)
          and change.has(layout.spans, parent.extent)
          and parent.extent.id == span.id
          and crosses(child, parent.extent)
        prove change.get(layout.spans, span.id) is some(parent)
          and is_in_the_way(
            it => is_moved_to(layout.spans, origin, target, it),
            layout.tiers,
            :parent,
            parent.extent,
          )
      }
    }
  }
}
