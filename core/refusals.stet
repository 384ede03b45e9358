// When each edit may be refused, and what it then has to say, for the claims. Nothing here is
// compiled, and it calls none of the code that it judges.

import ./layout { Layout }
import ./meaning {
  are_apart, collide, crosses, gives_way_to, has_gap, is_blank, is_child, is_divider, is_dividing,
  is_exclusive, is_inside, is_misaligned, is_orphan, is_parent_tier, obeys_all, straddles_either,
}
import ./outcomes { EdgeMove, boundary_move_leaves, collapses_with_boundary, uses_boundary }
import ./report { Obstacle, Refusal, is_first_lost, is_shown }
import ./span_set { Extent, Place, SpanId }
import ./splice { Splice }
import ./tier { Tier }

pub spec fn is_boundary_move_refusal(
  layout: Layout,
  size: Int,
  origin: Int,
  target: Int,
  refusal: Refusal,
) -> Bool {
  if not 0 <= origin <= size {
    return refusal is :bad_position(position) and position == origin
  }

  if not 0 <= target <= size {
    return refusal is :bad_position(position) and position == target
  }

  match refusal {
    :no_boundary(position) => position == origin and not uses_boundary(layout.spans, origin)
    :blocked(:collapse, span) => is_shown(layout, span)
      and layout.spans.by_id.get(span.id) is some(it)
      and collapses_with_boundary(it.extent, origin, target)
    else => blocks_boundary_move(layout, origin, target, refusal)
  }
}

// Whether the spans would obey the rules if the boundary were moved.
pub spec fn can_move_boundary(layout: Layout, origin: Int, target: Int) -> Bool {
  opaque
  obeys_all(it => boundary_move_leaves(layout.spans, origin, target, it), layout.tiers)
}

// Whether the span that's named is one that the move leaves where it is, and if the move were made,
// would break a rule in the way that's said. That's never a gap, since the spans on both sides of a
// boundary go along with it.
pub spec fn blocks_boundary_move(
  layout: Layout,
  origin: Int,
  target: Int,
  refusal: Refusal,
) -> Bool {
  opaque
  :blocked(obstacle, named) = refusal else return false
  span = layout.spans.by_id.get(named.id) else return false
  is_shown(layout, named)
    and named.start != origin
    and named.end != origin
    and is_in_the_way(
      it => boundary_move_leaves(layout.spans, origin, target, it),
      layout.tiers,
      obstacle,
      span.extent,
    )
}

// Whether a span that stays would break a rule in the way that's said, after either kind of move.
// A gap or a collapse may name a span that moves, so each move says for itself when it has those.
pub spec fn is_in_the_way(
  has: fn(Extent) -> Bool,
  tiers: [Tier],
  obstacle: Obstacle,
  span: Extent,
) -> Bool {
  match obstacle {
    :overlap => any other: Extent { has(other) and collide(tiers, span, other) }
    :child => is_orphan(has, tiers, span)
      or any parent: Extent { has(parent) and is_misaligned(tiers, span, parent) }
    :parent => any child: Extent { has(child) and sticks_out(has, tiers, child, span) }
    :gap | :collapse => false
  }
}

// Whether every span would still have a token, and obey the rules, if the edge were moved.
pub spec fn can_move_edge(layout: Layout, move: EdgeMove) -> Bool {
  opaque
  not empties_a_span(layout, move) and obeys_all(it => move.leaves(layout, it), layout.tiers)
}

pub spec fn empties_a_span(layout: Layout, move: EdgeMove) -> Bool {
  any it: Extent { layout.spans.has(it) and move.collapses(layout, it) }
}

// A span that would be left with no tokens comes first. Any other that's named would be part of a
// broken rule, in the way that's said, if the edge were moved. It's one that stays, unless it would
// be left with a gap.
pub spec fn blocks_edge_move(layout: Layout, move: EdgeMove, refusal: Refusal) -> Bool {
  opaque
  :blocked(obstacle, named) = refusal else return false
  span = layout.spans.by_id.get(named.id)?.extent else return false
  if not is_shown(layout, named) { return false }
  if empties_a_span(layout, move) {
    return obstacle == :collapse and move.collapses(layout, span)
  }

  if obstacle == :gap {
    return any moved: Extent, token: Int {
      moved.id == span.id
        and move.leaves(layout, moved)
        and has_gap(it => move.leaves(layout, it), layout.tiers, moved, token)
    }
  }

  not move.takes(layout, span)
    and is_in_the_way(it => move.leaves(layout, it), layout.tiers, obstacle, span)
}

// A span of a dividing tier would leave a gap in its parent. Any other is only kept by a child that
// isn't going with it.
pub spec fn blocks_removal(
  layout: Layout,
  span: Extent,
  with_children: Bool,
  refusal: Refusal,
) -> Bool {
  opaque
  :blocked(obstacle, named) = refusal else return false
  it = layout.spans.by_id.get(named.id) else return false
  is_shown(layout, named) and match obstacle {
    :gap => is_dividing(layout.tiers, span.tier) and is_child(layout.tiers, span, it.extent)
    :child =>
      not with_children and not is_blank(layout.tiers, it) and depends_on(layout, it.extent, span)
    else => false
  }
}

// Whether a child's only parent is the span, or a part of it that no other span shares.
pub spec fn depends_on(layout: Layout, child: Extent, span: Extent) -> Bool {
  child.tier < layout.tiers.size
    and layout.tiers[child.tier].parent is some(parent)
    and (parent == span.tier or is_divider(layout.tiers, parent, span.tier))
    and every other: Extent {
      if layout.spans.has(other) and other.tier == span.tier {
        is_inside(child, other) == (other == span)
      }
    }
}

// A join is only blocked by a third span that it would overlap, or by a parent's edge.
pub spec fn blocks_join(layout: Layout, kept: Extent, other: Extent, refusal: Refusal) -> Bool {
  opaque
  :blocked(obstacle, named) = refusal else return false
  span = layout.spans.by_id.get(named.id) else return false
  joined = Extent { ..kept, start: min(kept.start, other.start), end: max(kept.end, other.end) }
  is_shown(layout, named) and match obstacle {
    :overlap =>
      span.extent != kept and span.extent != other and collide(layout.tiers, span.extent, joined)
    :parent => sticks_out(it => layout.spans.has(it), layout.tiers, joined, span.extent)
    else => false
  }
}

// Whether a child is partly outside a span of its parent tier, and that breaks a rule.
pub spec fn sticks_out(
  has: fn(Extent) -> Bool,
  tiers: [Tier],
  child: Extent,
  parent: Extent,
) -> Bool {
  is_parent_tier(tiers, parent.tier, child.tier)
    and crosses(child, parent)
    and (is_dividing(tiers, child.tier) or is_orphan(has, tiers, child))
}

// A blank span never blocks a span that's added, except as its parent.
pub spec fn blocks_add(layout: Layout, place: Place, refusal: Refusal) -> Bool {
  opaque
  added = Extent { id: SpanId(0), tier: place.tier, start: place.start, end: place.end }
  if refusal is :no_parent(name) {
    return layout.tiers.get(added.tier) is some(tier)
      and tier.rule.parent() == name
      and every it: Extent {
        if layout.spans.has(it) and is_parent_tier(layout.tiers, it.tier, added.tier) {
          are_apart(it, added)
        }
      }
  }

  :blocked(obstacle, named) = refusal else return false
  span = layout.spans.by_id.get(named.id) else return false
  is_shown(layout, named) and match obstacle {
    :overlap => not is_blank(layout.tiers, span)
      and span.extent.tier == added.tier
      and is_exclusive(layout.tiers, added.tier)
      and not are_apart(span.extent, added)
    :parent => sticks_out(it => layout.spans.has(it), layout.tiers, added, span.extent)
    :child => not is_blank(layout.tiers, span) and must_line_up(layout, span.extent, added)
    else => false
  }
}

// Whether an edge of the added span falls inside a span that has to divide it, or inside the child
// of a blank span that's cut there.
pub spec fn must_line_up(layout: Layout, span: Extent, added: Extent) -> Bool {
  straddles_either(span, added.start, added.end)
    and (is_divider(layout.tiers, span.tier, added.tier) or any _, parent in layout.spans.by_id {
      is_child(layout.tiers, span, parent.extent)
        and is_blank(layout.tiers, parent)
        and gives_way_to(layout.tiers, parent.extent.tier, added.tier)
    })
}

// A token edit is only blocked by a span that it would lose, and names the first.
pub spec fn blocks_splice(layout: Layout, splice: Splice, refusal: Refusal) -> Bool {
  refusal is :blocked(:collapse, named) and is_first_lost(layout, splice, named)
}
