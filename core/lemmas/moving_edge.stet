// Takes the move of one edge from the rule that its plan breaks to the span that its refusal names.

import ../change { Change }
import ../layout { Layout }
import ../meaning {
  are_apart, crosses, has_gap, is_child, is_covered, is_dividing, is_orphan, is_parent_tier,
}
import ../outcomes { EdgeMove }
import ../refusals { blocks_edge_move, can_move_edge, empties_a_span, is_in_the_way }
import ../report { Refusal, is_explanation, is_refusal_of }
import ../rules { Violation }
import ../span_set { Extent }
import ./sound { layout_is_sound }

pub spec fn plans_edge_move(layout: Layout, change: Change, move: EdgeMove) -> Bool {
  move.makes(layout, it => change.get(layout.spans, it)) and every id in change.touched {
    layout.spans.by_id.get(id) is some(it) and move.takes(layout, it.extent)
  }
}

pub proof fn edge_move_is_judged(layout: Layout, change: Change, move: EdgeMove) {
  require plans_edge_move(layout, change, move)
  claim layout.accepts(change) == can_move_edge(layout, move)
  claim every refusal: Refusal {
    if is_refusal_of(layout, change, refusal) { blocks_edge_move(layout, move, refusal) }
  }

  prove not empties_a_span(layout, move)
  prove every it: Extent { change.has(layout.spans, it) == move.leaves(layout, it) }
  prove every violation: Violation, refusal: Refusal {
    if violation.is_real(layout.tiers, layout.spans, change)
        and is_explanation(layout, violation, refusal) {
      blocks_edge_move(layout, move, refusal)
    }
  } by {
    edge_move_is_blocked(layout, change, move, violation, refusal)
  }
}

pub proof fn edge_can_stay(layout: Layout, move: EdgeMove) {
  claim if move.target == move.span.position_of(move.edge) { can_move_edge(layout, move) } by {
    prove not empties_a_span(layout, move)
    prove every it: Extent { move.leaves(layout, it) == layout.spans.has(it) }
  }
}

proof fn edge_move_is_blocked(
  layout: Layout,
  change: Change,
  move: EdgeMove,
  violation: Violation,
  refusal: Refusal,
) {
  require plans_edge_move(layout, change, move) and not empties_a_span(layout, move)
  require every it: Extent { change.has(layout.spans, it) == move.leaves(layout, it) }
  require violation.is_real(layout.tiers, layout.spans, change)
    and is_explanation(layout, violation, refusal)
  claim blocks_edge_move(layout, move, refusal)

  layout_is_sound(layout)
  match violation {
    :overlap(changed, other) => {
      prove layout.spans.has(source(layout, changed)) and layout.spans.has(source(layout, other))
      prove are_apart(source(layout, changed), source(layout, other))
      prove layout.spans.has(other) and not move.takes(layout, other)
      prove is_in_the_way(it => move.leaves(layout, it), layout.tiers, :overlap, other)
    }
    :gap(parent, token) => {
      prove has_gap(it => move.leaves(layout, it), layout.tiers, parent, token)
      prove every tier: Size {
        if move.takes(layout, source(layout, parent))
            and is_dividing(layout.tiers, tier)
            and is_parent_tier(layout.tiers, parent.tier, tier) {
          is_covered(it => move.leaves(layout, it), tier, token)
        }
      } by {
        moved_parent_has_no_gap(layout, move, parent, tier, token)
      }

      prove layout.spans.has(parent) and not move.takes(layout, parent)
    }
    :crossing(child, parent) => {
      prove layout.spans.has(source(layout, child)) and layout.spans.has(source(layout, parent))
      prove not crosses(source(layout, child), source(layout, parent))
      prove is_in_the_way(it => move.leaves(layout, it), layout.tiers, :child, child)
      prove is_in_the_way(it => move.leaves(layout, it), layout.tiers, :parent, parent)
    }
    :orphan(child) => {
      prove is_orphan(it => move.leaves(layout, it), layout.tiers, child)
      prove is_in_the_way(it => move.leaves(layout, it), layout.tiers, :child, child)
      prove layout.spans.has(source(layout, child))
        and not is_orphan(it => layout.spans.has(it), layout.tiers, source(layout, child))
      prove refusal is :blocked(_, _)
      if refusal is :blocked(:parent, span) {
        prove change.get(layout.spans, span.id) is some(parent)
          and change.has(layout.spans, parent.extent)
          and parent.extent.id == span.id
          and crosses(child, parent.extent)
        prove change.get(layout.spans, span.id) is some(parent)
          and is_in_the_way(it => move.leaves(layout, it), layout.tiers, :parent, parent.extent)
      }
    }
  }
}

// Where a span was before the move.
spec fn source(layout: Layout, moved: Extent) -> Extent {
  layout.spans.by_id.get(moved.id)?.extent else moved
}

// A parent that moves takes along the dividing child at that edge, so a gap is in one that stays.
proof fn moved_parent_has_no_gap(
  layout: Layout,
  move: EdgeMove,
  parent: Extent,
  tier: Size,
  token: Int,
) {
  require not empties_a_span(layout, move)
  require move.leaves(layout, parent) and move.takes(layout, source(layout, parent))
  require parent.start <= token < parent.end
  require is_dividing(layout.tiers, tier) and is_parent_tier(layout.tiers, parent.tier, tier)
  claim is_covered(it => move.leaves(layout, it), tier, token)

  was = source(layout, parent)

  // A token that the parent gains goes to the child that had the nearest one.
  nearest = min(max(token, was.start), was.end - 1)
  prove is_covered(it => layout.spans.has(it), tier, nearest)
  prove every child: Extent {
    if layout.spans.has(child) and child.tier == tier and child.start <= nearest < child.end {
      is_covered(it => move.leaves(layout, it), tier, token)
    }
  } by {
    prove is_child(layout.tiers, child, was)
    prove move.leaves(layout, Extent {
      ..child,
      start: move.start_of(layout, child),
      end: move.end_of(layout, child),
    })
  }
}
