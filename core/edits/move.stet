// The step that the move of a boundary and the move of an edge share.

import ../change { Change }
import ../layout { Layout }
import ../outcomes { collapses_with_boundary, follows_boundary }
import ../span_set { Extent }

// Moves the edge that each of the spans has at `origin`, and stops at the first that would be left
// with no tokens.
pub fn move_all(
  layout: Layout,
  extents: [Extent],
  origin: Size,
  target: Size,
  edit change: Change,
) -> Extent? {
  proved require change.touched.is_empty() and every it in extents { layout.spans.has(it) }
  claim if result is some(span) {
    extents.has(span) and collapses_with_boundary(span, origin, target)
  } else {
    every it in extents { change.touched.has(it.id) }
  }

  claim only_moves(layout, change, extents, origin, target)

  for extent in extents {
    start = if extent.start == origin { target } else { extent.start }
    end = if extent.end == origin { target } else { extent.end }
    if start >= end { return extent }
    change.put(Extent { ..extent, start, end }, layout.spans.by_id[extent.id].label)
  }

  none
}

spec fn only_moves(
  layout: Layout,
  change: Change,
  extents: [Extent],
  origin: Int,
  target: Int,
) -> Bool {
  every id in change.touched {
    layout.spans.by_id.get(id) is some(was)
      and extents.has(was.extent)
      and follows_boundary(was, change.written.by_id.get(id), origin, target)
  }
}
