// Plans the move of one span's edge.

import ../change { Change }
import ../layout { Layout }
import ../lemmas/moving_edge { children_are_carried, is_only_in, plans_edge_move }
import ../outcomes { EdgeMove, is_carried }
import ../queries
import ../span_set { Edge, Extent }
import ./move { move_all }

// Moves an edge of a span, and of the spans under it that go along. Returns a span that would be
// left with no tokens, if there is one, and the change is then incomplete.
pub fn plan_edge_move(
  layout: Layout,
  span: Extent,
  edge: Edge,
  target: Size,
  edit change: Change,
) -> Extent? {
  spec move = EdgeMove { span, edge, target }

  proved require change.touched.is_empty() and layout.spans.has(span)
  claim if result is some(collapsed) {
    layout.spans.has(collapsed) and move.collapses(layout, collapsed)
  } else {
    plans_edge_move(layout, change, move)
  }

  move_all(layout, carried_by_edge(layout, span, edge), span.position_of(edge), target, edit change)
}

// Returns a span and those that go along with its edge, tier by tier. A child goes if it shares the
// edge with a parent that goes, and with none that stays.
fn carried_by_edge(layout: Layout, span: Extent, edge: Edge) -> List<Extent> {
  proved require layout.spans.has(span)
  claim every it: Extent { result.has(it) == is_carried(layout, span, edge, it) }

  position = span.position_of(edge)
  var found = Set.of([span])
  for index, tier in layout.tiers {
    invariant every it: Extent {
      found.has(it) == (it == span or (it.tier < index and is_carried(layout, span, edge, it)))
    }

    parent_tier = tier.parent else continue
    parents = queries.with_edge_at(layout.spans, parent_tier, edge, position)
    going = parents.filter(it => found.has(it))
    if going.is_empty() { continue }
    staying = parents.filter(it => not found.has(it))
    children = queries.with_edge_at(layout.spans, index, edge, position)
    carried = going_along(children, going, staying)
    proof children_are_carried(layout, span, edge, index, going, staying, carried)
    found.extend(carried)
  }

  found.keys()
}

// Returns the children that are inside a parent that's going, and inside none that's staying. They
// all share an edge, so the longer of any two contains the shorter.
fn going_along(children: [Extent], going: [Extent], staying: [Extent]) -> List<Extent> {
  proved require every child in children {
    every parent in going + staying { child.start == parent.start or child.end == parent.end }
  }

  claim every it: Extent {
    result.has(it) == (children.has(it) and is_only_in(it, going, staying))
  }

  (longest_going, longest_staying) = (longest(going), longest(staying))
  children.filter(it => longest_staying < it.end - it.start <= longest_going)
}

// Returns the number of tokens in the longest span, or 0 if there's none.
fn longest(extents: [Extent]) -> Int {
  claim every it in extents { it.end - it.start <= result }
  claim result == 0 or any it in extents { it.end - it.start == result }

  extents.map(it => it.end - it.start).max() else 0
}
