// Takes the move of a boundary from the rule that its plan breaks to the span that its refusal
// names.

import ../change { Change }
import ../layout { Layout }
import ../meaning { is_covered, is_dividing, is_parent_tier }
import ../outcomes { boundary_move_leaves, collapses_with_boundary, follows_boundary }
import ../refusals { blocks_boundary_move, can_move_boundary }
import ../report { Refusal, is_explanation, is_refusal_of }
import ../rules { Violation }
import ../span_set { Extent, SpanId }
import ./moving { move_is_blocked }
import ./sound { layout_is_sound, source }

pub spec fn only_touches_boundary(layout: Layout, change: Change, origin: Int) -> Bool {
  every id in change.touched {
    layout.spans.by_id.get(id) is some(it)
      and (it.extent.start == origin or it.extent.end == origin)
  }
}

pub proof fn boundary_move_is_judged(layout: Layout, change: Change, origin: Size, target: Size) {
  require every id: SpanId {
    follows_boundary(layout.spans.by_id.get(id), change.get(layout.spans, id), origin, target)
  }

  require every _, span in layout.spans.by_id {
    not collapses_with_boundary(span.extent, origin, target)
  }

  require only_touches_boundary(layout, change, origin)
  claim layout.accepts(change) == can_move_boundary(layout, origin, target)
  claim every refusal: Refusal {
    if is_refusal_of(layout, change, refusal) {
      blocks_boundary_move(layout, origin, target, refusal)
    }
  }

  prove every it: Extent {
    change.has(layout.spans, it) == boundary_move_leaves(layout.spans, origin, target, it)
  }

  prove every violation: Violation, refusal: Refusal {
    if violation.is_real(layout.tiers, layout.spans, change)
        and is_explanation(layout, violation, refusal) {
      blocks_boundary_move(layout, origin, target, refusal)
    }
  } by {
    if violation is :gap(parent, token) {
      prove every tier: Size {
        if is_dividing(layout.tiers, tier) and is_parent_tier(layout.tiers, parent.tier, tier) {
          is_covered(it => boundary_move_leaves(layout.spans, origin, target, it), tier, token)
        }
      } by {
        boundary_move_opens_no_gap(layout, origin, target, parent, tier, token)
      }

      // So this case can't arise.
      prove false
    } else {
      move_is_blocked(
        layout,
        change,
        origin,
        target,
        it => boundary_move_leaves(layout.spans, origin, target, it),
        violation,
        refusal,
      )
    }
  }
}

proof fn boundary_move_opens_no_gap(
  layout: Layout,
  origin: Size,
  target: Size,
  parent: Extent,
  tier: Size,
  token: Int,
) {
  require every _, span in layout.spans.by_id {
    not collapses_with_boundary(span.extent, origin, target)
  }

  require boundary_move_leaves(layout.spans, origin, target, parent)
    and parent.start <= token < parent.end
  require is_dividing(layout.tiers, tier) and is_parent_tier(layout.tiers, parent.tier, tier)
  claim is_covered(it => boundary_move_leaves(layout.spans, origin, target, it), tier, token)

  layout_is_sound(layout)
  was = source(layout, parent)
  prove layout.spans.has(was)

  // A token that the boundary passes goes to the child that was on the boundary's other side.
  taken_from = if origin <= token < target {
    origin - 1
  } else if target <= token < origin {
    origin
  } else {
    token
  }

  prove if was.start <= taken_from < was.end {
    is_covered(it => layout.spans.has(it), tier, taken_from)
  }

  prove if was.start <= token < was.end { is_covered(it => layout.spans.has(it), tier, token) }
  prove every child: Extent {
    if layout.spans.has(child) {
      boundary_move_leaves(layout.spans, origin, target, Extent {
        ..child,
        start: if child.start == origin { target } else { child.start },
        end: if child.end == origin { target } else { child.end },
      })
    }
  }
}
