// Plans the move of one span's edge.

import ../change { Change }
import ../layout { Layout }
import ../lemmas/moving_edge { plans_edge_move }
import ../meaning { is_child }
import ../outcomes { EdgeMove, is_carried, shares_edge }
import ../queries
import ../span_set { Edge, Extent }
import ./move { move_all }

// Moves an edge of a span, and of the spans under it that go along. Returns a span that would be
// left with no tokens, if there is one, and the change is then incomplete.
pub fn plan_edge_move(
  layout: Layout,
  span: Extent,
  edge: Edge,
  target: Size,
  edit change: Change,
) -> Extent? {
  spec move = EdgeMove { span, edge, target }

  proved require change.touched.is_empty() and layout.spans.has(span)
  claim if result is some(collapsed) {
    layout.spans.has(collapsed) and move.collapses(layout, collapsed)
  } else {
    plans_edge_move(layout, change, move)
  }

  move_all(layout, carried_by_edge(layout, span, edge), span.position_of(edge), target, edit change)
}

// Returns a span and those that go along with its edge, tier by tier. A child goes if it shares the
// edge with a parent that goes, and with none that stays.
fn carried_by_edge(layout: Layout, span: Extent, edge: Edge) -> List<Extent> {
  proved require layout.spans.has(span)
  claim every it: Extent { result.has(it) == is_carried(layout, span, edge, it) }

  position = span.position_of(edge)
  var found = Set.of([span])
  for index, tier in layout.tiers {
    invariant every it: Extent {
      found.has(it) == (it == span or (it.tier < index and is_carried(layout, span, edge, it)))
    }

    parent_tier = tier.parent else continue
    parents = queries.with_edge_at(layout.spans, parent_tier, edge, position)
    going = parents.filter(it => found.has(it))
    if going.is_empty() { continue }
    staying = parents.filter(it => not found.has(it))
    children = queries.with_edge_at(layout.spans, index, edge, position)

    // Of spans that share an edge, the longer contains the shorter.
    (longest_going, longest_staying) = (longest(going), longest(staying))
    carried = children.filter(it => longest_staying < it.end - it.start <= longest_going)
    prove every it in children {
      (it.end - it.start <= longest_going) == going.any(parent => parent.contains(it))
        and (it.end - it.start <= longest_staying) == staying.any(parent => parent.contains(it))
    }

    prove every it in carried { is_carried(layout, span, edge, it) } by {
      prove shares_edge(layout, span, edge, it) and it.tier == index and parent_tier < index
      prove any parent in going {
        is_child(layout.tiers, it, parent) and is_carried(layout, span, edge, parent)
      }

      prove every parent: Extent {
        if is_child(layout.tiers, it, parent) and shares_edge(layout, span, edge, parent) {
          going.has(parent) and is_carried(layout, span, edge, parent)
        }
      }
    }

    prove every it: Extent {
      if it.tier == index and it != span and is_carried(layout, span, edge, it) { carried.has(it) }
    } by {
      prove children.has(it) and any parent in going { parent.contains(it) }
      prove every parent in staying { not parent.contains(it) } by {
        prove shares_edge(layout, span, edge, parent) and not is_carried(layout, span, edge, parent)
      }
    }

    found.extend(carried)
  }

  found.keys()
}

// Returns the number of tokens in the longest span, or 0 if there's none.
fn longest(extents: [Extent]) -> Int {
  claim every it in extents { it.end - it.start <= result }
  claim result == 0 or any it in extents { it.end - it.start == result }

  extents.map(it => it.end - it.start).max() else 0
}
