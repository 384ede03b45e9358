// Plans the move of a boundary, for every span that uses it.

import ../change { Change }
import ../layout { Layout }
import ../lemmas/moving_boundary { only_touches_boundary }
import ../outcomes { collapses_with_boundary, follows_boundary, uses_boundary }
import ../queries
import ../span_set { Extent, SpanId }
import ./move { move_all }

// Moves every edge at `origin` to `target`. Returns a span that would be left with no tokens, if
// there is one, and the change is then incomplete.
pub fn plan_boundary_move(
  layout: Layout,
  origin: Size,
  target: Size,
  edit change: Change,
) -> Extent? {
  require change.touched.is_empty()
  claim if result is some(span) {
    layout.spans.has(span) and collapses_with_boundary(span, origin, target)
  } else {
    every id: SpanId {
      follows_boundary(layout.spans.by_id.get(id), change.get(layout.spans, id), origin, target)
    }
  }

  claim if result is none {
    change.touched.is_empty() == not uses_boundary(layout.spans, origin)
  }

  claim only_touches_boundary(layout, change, origin)

  move_all(layout, using_boundary(layout, origin), origin, target, edit change)
}

fn using_boundary(layout: Layout, position: Size) -> List<Extent> {
  claim every it: Extent {
    result.has(it) == (layout.spans.has(it) and (it.start == position or it.end == position))
  }

  var found = List<Extent>()
  for tier in 0..layout.tiers.size {
    invariant every it: Extent {
      found.has(it)
        == (layout.spans.has(it)
          and it.tier < tier
          and (it.start == position or it.end == position))
    }

    found.append(queries.bounded_at(layout.spans, tier, position))
  }

  found
}
