// Takes the move of one edge from the rule that its plan breaks to the span that its refusal names.

import ../change { Change }
import ../layout { Layout }
import ../meaning { has_gap, is_child, is_inside, is_parent_tier }
import ../outcomes { EdgeMove, is_carried, shares_edge }
import ../refusals { blocks_edge_move, can_move_edge, empties_a_span }
import ../report { Refusal, is_explanation, is_refusal_of }
import ../rules { Violation }
import ../span_set { Edge, Extent }
import ./moving { is_move, move_is_blocked }

pub spec fn plans_edge_move(layout: Layout, change: Change, move: EdgeMove) -> Bool {
  move.makes(layout, it => change.get(layout.spans, it)) and every id in change.touched {
    layout.spans.by_id.get(id) is some(it) and move.takes(layout, it.extent)
  }
}

// Whether a child is inside one of the parents that go, and none of those that stay.
pub spec fn is_only_in(child: Extent, going: [Extent], staying: [Extent]) -> Bool {
  going.any(parent => is_inside(child, parent))
    and not staying.any(parent => is_inside(child, parent))
}

// The parents that go and stay settle which of a tier's spans are carried.
pub proof fn children_are_carried(
  layout: Layout,
  span: Extent,
  edge: Edge,
  tier: Size,
  going: [Extent],
  staying: [Extent],
  carried: [Extent],
) {
  require every it: Extent {
    is_parent = is_parent_tier(layout.tiers, it.tier, tier) and shares_edge(layout, span, edge, it)
    going.has(it) == (is_parent and is_carried(layout, span, edge, it))
      and staying.has(it) == (is_parent and not is_carried(layout, span, edge, it))
  }

  require every it: Extent {
    carried.has(it)
      == (it.tier == tier
        and shares_edge(layout, span, edge, it)
        and is_only_in(it, going, staying))
  }

  claim every it in carried { is_carried(layout, span, edge, it) }

  claim every it: Extent {
    if it.tier == tier and it != span and is_carried(layout, span, edge, it) { carried.has(it) }
  } by {
    prove every parent in staying { not is_inside(it, parent) }
  }
}

pub proof fn edge_move_is_judged(layout: Layout, change: Change, move: EdgeMove) {
  require plans_edge_move(layout, change, move)
  claim layout.accepts(change) == can_move_edge(layout, move)
  claim every refusal: Refusal {
    if is_refusal_of(layout, change, refusal) { blocks_edge_move(layout, move, refusal) }
  }

  origin = move.span.position_of(move.edge)
  prove not empties_a_span(layout, move)
  prove every it: Extent { change.has(layout.spans, it) == move.leaves(layout, it) }
  prove every violation: Violation, refusal: Refusal {
    if violation.is_real(layout.tiers, layout.spans, change)
        and is_explanation(layout, violation, refusal) {
      blocks_edge_move(layout, move, refusal)
    }
  } by {
    if violation is :gap(parent, token) {
      prove has_gap(it => move.leaves(layout, it), layout.tiers, parent, token)
    } else {
      move_is_blocked(
        layout,
        change,
        origin,
        move.target,
        it => move.leaves(layout, it),
        violation,
        refusal,
      )
    }
  }
}

pub proof fn edge_can_stay(layout: Layout, move: EdgeMove) {
  claim if move.target == move.span.position_of(move.edge) { can_move_edge(layout, move) } by {
    prove not empties_a_span(layout, move)
    prove every it: Extent { move.leaves(layout, it) == layout.spans.has(it) }
  }
}
