// What the move of a boundary and the move of an edge share. They differ in which spans go along,
// and in whether they can leave a gap.

import ../change { Change }
import ../layout { Layout }
import ../meaning { are_apart, crosses, is_orphan }
import ../outcomes { follows_boundary }
import ../refusals { is_in_the_way }
import ../report { Refusal, is_explanation, is_shown }
import ../rules { Violation }
import ../span_set { Extent }
import ./sound { layout_is_sound, source }

// Whether all that a change does is to take some of the edges at `origin` to `target`.
pub spec fn is_move(layout: Layout, change: Change, origin: Int, target: Int) -> Bool {
  every id in change.touched {
    layout.spans.by_id.get(id) is some(was)
      and (was.extent.start == origin or was.extent.end == origin)
      and follows_boundary(was, change.written.by_id.get(id), origin, target)
  }
}

// Unless a move leaves a gap, its refusal names a span that stays and is in the way. `leaves` is
// the caller's own way to say which spans the move leaves.
pub proof fn move_is_blocked(
  layout: Layout,
  change: Change,
  origin: Size,
  target: Size,
  leaves: fn(Extent) -> Bool,
  violation: Violation,
  refusal: Refusal,
) {
  require is_move(layout, change, origin, target)
  require every it: Extent { change.has(layout.spans, it) == leaves(it) }
  require violation.is_real(layout.tiers, layout.spans, change)
    and is_explanation(layout, violation, refusal)
    and violation is not :gap(_, _)
  claim origin != target
  claim refusal is :blocked(obstacle, named)
    and is_shown(layout, named)
    and not change.touched.has(named.id)
    and layout.spans.by_id.get(named.id) is some(span)
    and is_in_the_way(leaves, layout.tiers, obstacle, span.extent)

  layout_is_sound(layout)
  match violation {
    :overlap(changed, other) => {
      prove layout.spans.has(source(layout, changed)) and layout.spans.has(source(layout, other))
      prove are_apart(source(layout, changed), source(layout, other))
      prove layout.spans.has(other) and not change.touched.has(other.id)
      prove is_in_the_way(leaves, layout.tiers, :overlap, other)
    }
    :crossing(child, parent) => {
      prove layout.spans.has(source(layout, child)) and layout.spans.has(source(layout, parent))
      prove not crosses(source(layout, child), source(layout, parent))
      prove is_in_the_way(leaves, layout.tiers, :child, child)
      prove is_in_the_way(leaves, layout.tiers, :parent, parent)
    }
    :orphan(child) => {
      prove is_orphan(leaves, layout.tiers, child)
      prove is_in_the_way(leaves, layout.tiers, :child, child)
      prove layout.spans.has(source(layout, child))
        and not is_orphan(it => layout.spans.has(it), layout.tiers, source(layout, child))
      prove refusal is :blocked(_, _)
      if refusal is :blocked(:parent, span) {
        prove change.get(layout.spans, span.id) is some(parent)
          and change.has(layout.spans, parent.extent)
          and parent.extent.id == span.id
          and crosses(child, parent.extent)
        prove change.get(layout.spans, span.id) is some(parent)
          and is_in_the_way(leaves, layout.tiers, :parent, parent.extent)
      }
    }
    :gap(_, _) => {}
  }
}
