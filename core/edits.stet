// Plans the edits that reach several tiers. A plan may break a rule, and is then refused by the
// layout, so nothing here has to look out for spans that are in the way.

import ./change { Change, agree_on }
import ./layout { Layout }
import ./lemmas/adding {
  add_is_judged, differ_only_on, blank_is_cut, blanks_are_cleared, gaps_are_filled, is_cleared,
  is_cut_at, is_filled, makes_room, no_blank_straddles, nothing_is_cut, other_tiers_stay,
}
import ./lemmas/joining { join_goes_on, join_is_judged, plans_join }
import ./lemmas/moving { only_touches_boundary }
import ./lemmas/moving_edge { plans_edge_move }
import ./lemmas/removing { removal_is_judged }
import ./lemmas/sound { only_adds_blanks, orphans_lost_a_parent }
import ./lemmas/splitting { split_keeps_rules }
import ./meaning {
  gives_way_to, is_blank, is_child, is_dividing, is_held, is_inside, is_orphan, is_parent_tier,
  is_vacant,
}
import ./outcomes {
  EdgeMove, are_cut, collapses, is_added, is_carried, is_joined, is_moved, is_reached, is_removed,
  is_span, is_split, is_taken, shares_edge, uses_boundary,
}
import ./outline { Outline }
import ./queries
import ./refusals { blocks_add, blocks_join, blocks_removal }
import ./report { Refusal, is_refusal_of }
import ./rules
import ./span_set { Edge, Extent, Place, SpanId, SpanSet, has_no_repeats }
import ./tier { descendants, dividers }

spec fn only_fills_new_tier(layout: Layout, change: Change) -> Bool {
  change.next_id >= layout.next_id and every id in change.touched {
    Int(id) >= layout.next_id
      and change.written.by_id.get(id) is some(span)
      and span.label == ""
      and span.extent.tier == layout.tiers.size
  }
}

// Covers the parent tier with blank spans, on a dividing tier that's about to be declared.
pub fn fill_new_tier(layout: Layout, parent_tier: Size, edit change: Change) {
  proved require change.touched.is_empty() and change.next_id == layout.next_id
  claim only_fills_new_tier(layout, change)

  var edges = List<Size>()
  for _, span in layout.spans.by_id {
    if span.extent.tier == parent_tier { edges.extend([span.extent.start, span.extent.end]) }
  }

  edges.sort()
  edges.dedup()
  for i in 1..edges.size {
    invariant only_fills_new_tier(layout, change)

    if not layout.spans.overlapping(parent_tier, edges[i - 1], edges[i]).is_empty() {
      _ = change.create(layout.tiers.size, edges[i - 1], edges[i], "")
    }
  }
}

pub fn add(layout: Layout, place: Place, label: Str, edit change: Change) -> SpanId {
  proved require change.touched.is_empty() and change.next_id == layout.next_id
  proved require place.tier < layout.tiers.size
  claim every after: SpanSet {
    if change.makes(layout.spans, after) { is_added(layout, after, place, label, result) }
  }

  claim every refusal: Refusal {
    if is_refusal_of(layout, change, refusal) { blocks_add(layout, place, refusal) }
  }

  if layout.tiers[place.tier].rule.is_dividing() {
    cut_blanks(layout, place.tier, place, edit change)
    clear_blanks(layout, place, edit change)
  }

  below = dividers(layout.tiers, place.tier)
  for at, divider in below {
    invariant makes_room(layout, change, place)
    invariant if is_dividing(layout.tiers, place.tier) { is_cleared(layout, change, place) }
    invariant every it in below[..at] { is_filled(layout, change, it, place) }
    invariant every it: Extent {
      if below[at..].has(it.tier) { change.has(layout.spans, it) == layout.spans.has(it) }
    }

    spec untouched = change
    cut_blanks(layout, divider, place, edit change)
    spec cut = change
    fill_gaps(layout, divider, place.start, place.end, edit change)
    proof gaps_are_filled(layout, cut, change, divider, place)
    proof other_tiers_stay(layout, untouched, change, divider, place)
  }

  spec prepared = change
  id = change.create(place.tier, place.start, place.end, label)
  proof add_is_judged(layout, prepared, change, place, label, id)
  id
}

pub fn remove(layout: Layout, span: Extent, with_children: Bool, edit change: Change) {
  proved require change.touched.is_empty() and layout.spans.has(span)
  claim every after: SpanSet {
    if change.makes(layout.spans, after) { is_removed(layout, after, span, with_children) }
  }

  claim every refusal: Refusal {
    if is_refusal_of(layout, change, refusal) {
      blocks_removal(layout, span, with_children, refusal)
    }
  }

  change.remove(span.id)
  below = descendants(layout.tiers, span.tier)
  for at, (tier, parent) in below {
    invariant change.written.by_id.is_empty() and change.touched.has(span.id)
    invariant every id in change.touched {
      layout.spans.by_id.get(id) is some(it)
        and (id == span.id or below[..at].any(done => done.0 == it.extent.tier))
    }

    invariant every id, it in layout.spans.by_id {
      if below[..at].any(done => done.0 == it.extent.tier) {
        change.touched.has(id)
          == is_taken(layout, left => change.has(layout.spans, left), span, with_children, it)
      }
    }

    spec earlier = change
    proof orphans_lost_a_parent(layout, change)
    prove parent < tier and span.tier < tier and every done in below[..at] { done.0 < tier }
    remove_orphans(layout, tier, parent, with_children, edit change)
    prove every it: Extent {
      if it.tier < tier {
        change.has(layout.spans, it) == earlier.has(layout.spans, it)
      }
    }

    prove every it: Extent {
      if it.tier <= tier {
        is_orphan(left => change.has(layout.spans, left), layout.tiers, it)
          == is_orphan(left => earlier.has(layout.spans, left), layout.tiers, it)
      }
    }

    prove every id, it in layout.spans.by_id {
      if it.extent.tier == tier {
        change.touched.has(id)
          == is_taken(layout, left => earlier.has(layout.spans, left), span, with_children, it)
      }
    }
  }

  proof orphans_lost_a_parent(layout, change)
  prove every it: Extent {
    if layout.spans.has(it)
        and is_orphan(left => change.has(layout.spans, left), layout.tiers, it) {
      below.any(done => done.0 == it.tier)
    }
  }

  proof removal_is_judged(layout, change, span, with_children)
}

// Removes the spans of a tier that may go, and no longer have a parent.
fn remove_orphans(
  layout: Layout,
  tier: Size,
  parent: Size,
  with_children: Bool,
  edit change: Change,
) {
  proved require change.written.by_id.is_empty() and is_parent_tier(layout.tiers, parent, tier)
  claim change.written.by_id.is_empty()
  claim every id: SpanId {
    change.touched.has(id)
      == ((old change).touched.has(id)
        or (layout.spans.by_id.get(id) is some(it)
          and it.extent.tier == tier
          and (with_children or is_blank(layout.tiers, it))
          and not is_held(left => (old change).has(layout.spans, left), parent, it.extent)))
  }

  // Only a dividing tier has blank spans, so there may be nothing to look for.
  if not with_children and not layout.tiers[tier].rule.is_dividing() { return }
  children = rules.left_without_parent(tier, parent, layout.spans, change)
  for at, child in children {
    invariant change.written.by_id.is_empty()
    invariant every id: SpanId {
      change.touched.has(id)
        == ((old change).touched.has(id)
          or (layout.spans.by_id.get(id) is some(it)
            and children[..at].has(it.extent)
            and (with_children or is_blank(layout.tiers, it))))
    }

    if with_children or layout.tiers[tier].is_blank(layout.spans.by_id[child.id].label) {
      change.remove(child.id)
    }
  }
}

// Cuts a span, its children that straddle the position, their children that do, and so on. Returns
// the id of the span's second part.
pub fn split(layout: Layout, span: Extent, position: Size, edit change: Change) -> SpanId {
  require change.touched.is_empty() and change.next_id == layout.next_id
  proved require layout.spans.has(span) and span.start < position < span.end
  claim layout.accepts(change)
  claim every after: SpanSet {
    if change.makes(layout.spans, after) { is_split(layout, after, span, position, result) }
  }

  wholes = [span] + straddling_descendants(layout, span, position)
  second_ids = cut_all(layout, wholes, position, edit change)
  proof split_keeps_rules(layout, change, span, position, wholes)

  second_ids[0]
}

// Returns the ids of the second parts.
fn cut_all(layout: Layout, wholes: [Extent], position: Size, edit change: Change) -> List<SpanId> {
  proved require change.touched.is_empty() and change.next_id == layout.next_id
  proved require every it in wholes { layout.spans.has(it) and it.start < position < it.end }
  proved require has_no_repeats(wholes)
  claim every at, id in result { Int(id) == layout.next_id + at }
  claim change.next_id == layout.next_id + wholes.size
  claim are_cut(layout, it => change.get(layout.spans, it), wholes, position)

  var second_ids = List<SpanId>()
  for at, whole in wholes {
    invariant second_ids.size == at and change.next_id == layout.next_id + at
    invariant are_cut(layout, it => change.get(layout.spans, it), wholes[..at], position)

    second_ids.push(change.cut(whole, layout.spans.by_id[whole.id].label, position))
  }

  second_ids
}

fn straddling_descendants(layout: Layout, span: Extent, position: Size) -> List<Extent> {
  claim has_no_repeats(result) and every it in result { it.tier > span.tier }
  claim every it: Extent {
    result.has(it) == is_reached(layout, span, position, result, it)
  }

  var found = List<Extent>()
  for index, tier in layout.tiers {
    invariant has_no_repeats(found) and every it in found { it.tier > span.tier }

    // A parent comes before its children, so the earlier tiers are complete.
    invariant every it: Extent {
      found.has(it) == (it.tier < index and is_reached(layout, span, position, found, it))
    }

    parent = tier.parent else continue
    var parents = found.filter(it => it.tier == parent)
    if span.tier == parent { parents.push(span) }
    spec all_parents = parents
    outline = Outline(parents)
    straddling = layout.spans.overlapping(index, position, position)
    children = straddling.filter(it => outline.contains(it))
    prove has_no_repeats(children)
      and every it in children { layout.spans.has(it) and it.tier == index }
    prove every it in found { layout.spans.has(it) and it.tier < index }
    prove every it: Extent {
      outline.spans.any(outer => is_inside(it, outer))
        == all_parents.any(outer => is_inside(it, outer))
    }

    prove every it: Extent {
      children.has(it) == (it.tier == index and is_reached(layout, span, position, found, it))
    }

    found.append(children)
  }

  found
}

// Stretches `kept` over `other` and any tokens between them, and removes `other`.
pub fn join(layout: Layout, kept: Extent, other: Extent, label: Str, edit change: Change) {
  proved require change.touched.is_empty() and change.next_id == layout.next_id
  proved require layout.spans.has(kept)
    and layout.spans.has(other)
    and kept.tier == other.tier
    and kept != other
  claim every after: SpanSet {
    if change.makes(layout.spans, after) { is_joined(layout, after, kept, other, label) }
  }

  claim every refusal: Refusal {
    if is_refusal_of(layout, change, refusal) { blocks_join(layout, kept, other, refusal) }
  }

  change.remove(other.id)
  change.put(
    Extent { ..kept, start: min(kept.start, other.start), end: max(kept.end, other.end) },
    label,
  )
  (start, end) = (min(kept.end, other.end), max(kept.start, other.start))
  below = dividers(layout.tiers, kept.tier)
  for at, divider in below {
    invariant plans_join(layout, change, kept, other, label, below[..at])

    spec earlier = change
    fill_gaps(layout, divider, start, end, edit change)
    proof join_goes_on(layout, earlier, change, kept, other, label, below[..at], divider)
  }

  proof join_is_judged(layout, change, kept, other, label, below)
}

// Moves every edge at `origin` to `target`. Returns a span that would be left with no tokens, if
// there is one, and the change is then incomplete.
pub fn move_boundary(layout: Layout, origin: Size, target: Size, edit change: Change) -> Extent? {
  require change.touched.is_empty()
  claim if result is some(span) {
    layout.spans.has(span) and collapses(span, origin, target)
  } else {
    every id: SpanId {
      is_moved(layout.spans.by_id.get(id), change.get(layout.spans, id), origin, target)
    }
  }

  claim if result is none {
    change.touched.is_empty() == not uses_boundary(layout.spans, origin)
  }

  claim only_touches_boundary(layout, change, origin)

  move_all(layout, using_boundary(layout, origin), origin, target, edit change)
}

// Moves an edge of a span, and of the spans under it that go along. Returns what `move_boundary`
// does.
pub fn move_edge(
  layout: Layout,
  span: Extent,
  edge: Edge,
  target: Size,
  edit change: Change,
) -> Extent? {
  spec move = EdgeMove { span, edge, target }

  proved require change.touched.is_empty() and layout.spans.has(span)
  claim if result is some(collapsed) {
    layout.spans.has(collapsed) and move.collapses(layout, collapsed)
  } else {
    plans_edge_move(layout, change, move)
  }

  move_all(layout, carried_by_edge(layout, span, edge), span.position_of(edge), target, edit change)
}

// Moves the edge that each of the spans has at `origin`, and stops at the first that would be left
// with no tokens.
fn move_all(
  layout: Layout,
  extents: [Extent],
  origin: Size,
  target: Size,
  edit change: Change,
) -> Extent? {
  proved require change.touched.is_empty() and every it in extents { layout.spans.has(it) }
  claim if result is some(span) {
    extents.has(span) and collapses(span, origin, target)
  } else {
    every it in extents { change.touched.has(it.id) }
  }

  claim only_moves(layout, change, extents, origin, target)

  for extent in extents {
    start = if extent.start == origin { target } else { extent.start }
    end = if extent.end == origin { target } else { extent.end }
    if start >= end { return extent }
    change.put(Extent { ..extent, start, end }, layout.spans.by_id[extent.id].label)
  }

  none
}

spec fn only_moves(
  layout: Layout,
  change: Change,
  extents: [Extent],
  origin: Int,
  target: Int,
) -> Bool {
  every id in change.touched {
    layout.spans.by_id.get(id) is some(was)
      and extents.has(was.extent)
      and is_moved(was, change.written.by_id.get(id), origin, target)
  }
}

fn using_boundary(layout: Layout, position: Size) -> List<Extent> {
  claim every it: Extent {
    result.has(it) == (layout.spans.has(it) and (it.start == position or it.end == position))
  }

  var found = List<Extent>()
  for tier in 0..layout.tiers.size {
    invariant every it: Extent {
      found.has(it)
        == (layout.spans.has(it)
          and it.tier < tier
          and (it.start == position or it.end == position))
    }

    found.append(queries.bounded_at(layout.spans, tier, position))
  }

  found
}

// Returns a span and those that go along with its edge, tier by tier. A child goes if it shares the
// edge with a parent that goes, and with none that stays.
fn carried_by_edge(layout: Layout, span: Extent, edge: Edge) -> List<Extent> {
  proved require layout.spans.has(span)
  claim every it: Extent { result.has(it) == is_carried(layout, span, edge, it) }

  position = span.position_of(edge)
  var found = Set.of([span])
  for index, tier in layout.tiers {
    invariant every it: Extent {
      found.has(it) == (it == span or (it.tier < index and is_carried(layout, span, edge, it)))
    }

    parent_tier = tier.parent else continue
    parents = queries.with_edge_at(layout.spans, parent_tier, edge, position)
    going = parents.filter(it => found.has(it))
    if going.is_empty() { continue }
    staying = parents.filter(it => not found.has(it))
    children = queries.with_edge_at(layout.spans, index, edge, position)

    // Of spans that share an edge, the longer contains the shorter.
    (longest_going, longest_staying) = (longest(going), longest(staying))
    carried = children.filter(it => longest_staying < it.end - it.start <= longest_going)
    prove every it in children {
      (it.end - it.start <= longest_going) == going.any(parent => parent.contains(it))
        and (it.end - it.start <= longest_staying) == staying.any(parent => parent.contains(it))
    }

    prove every it in carried { is_carried(layout, span, edge, it) } by {
      prove shares_edge(layout, span, edge, it) and it.tier == index and parent_tier < index
      prove any parent in going {
        is_child(layout.tiers, it, parent) and is_carried(layout, span, edge, parent)
      }

      prove every parent: Extent {
        if is_child(layout.tiers, it, parent) and shares_edge(layout, span, edge, parent) {
          going.has(parent) and is_carried(layout, span, edge, parent)
        }
      }
    }

    prove every it: Extent {
      if it.tier == index and it != span and is_carried(layout, span, edge, it) { carried.has(it) }
    } by {
      prove children.has(it) and any parent in going { parent.contains(it) }
      prove every parent in staying { not parent.contains(it) } by {
        prove shares_edge(layout, span, edge, parent) and not is_carried(layout, span, edge, parent)
      }
    }

    found.extend(carried)
  }

  found.keys()
}

// Returns the number of tokens in the longest span, or 0 if there's none.
fn longest(extents: [Extent]) -> Int {
  claim every it in extents { it.end - it.start <= result }
  claim result == 0 or any it in extents { it.end - it.start == result }

  extents.map(it => it.end - it.start).max() else 0
}

// Cuts a tier's blank spans at both edges of a place.
fn cut_blanks(layout: Layout, tier: Size, place: Place, edit change: Change) {
  proved require gives_way_to(layout.tiers, tier, place.tier) and makes_room(layout, change, place)
  proved require every it: Extent {
    if it.tier == tier { change.has(layout.spans, it) == layout.spans.has(it) }
  }

  claim makes_room(layout, change, place) and differ_only_on(layout, old change, change, tier)
  claim is_cut_at(layout, change, tier, [place.start, place.end])

  proof nothing_is_cut(layout, change, tier)
  edges = [place.start, place.end]
  for at, edge in edges {
    invariant makes_room(layout, change, place) and differ_only_on(layout, old change, change, tier)
    invariant is_cut_at(layout, change, tier, edges[..at])

    // A dividing tier doesn't overlap itself, so only one span can straddle the edge.
    spec earlier = change
    straddling = change.overlapping(layout.spans, tier, edge, edge).first()
    if straddling is some(extent)
        and layout.tiers[tier].is_blank(change.label(layout.spans, extent.id)) {
      second = change.cut(extent, "", edge)
      proof blank_is_cut(layout, earlier, change, place, edges[..at], edge, extent, second)
    } else {
      proof no_blank_straddles(layout, change, tier, place, edges[..at], edge, straddling)
    }
  }
}

fn clear_blanks(layout: Layout, place: Place, edit change: Change) {
  proved require is_dividing(layout.tiers, place.tier) and makes_room(layout, change, place)
  proved require is_cut_at(layout, change, place.tier, [place.start, place.end])
  claim makes_room(layout, change, place) and differ_only_on(layout, old change, change, place.tier)
  claim is_cleared(layout, change, place)

  extents = change.overlapping(layout.spans, place.tier, place.start, place.end)
  for at, extent in extents {
    invariant every id: SpanId {
      if (old change).get(layout.spans, id) is some(it)
          and it.label == ""
          and extents[..at].has(it.extent) {
        change.touched.has(id) and not change.written.by_id.has(id)
      } else {
        agree_on(old change, change, id)
      }
    }

    if layout.tiers[place.tier].is_blank(change.label(layout.spans, extent.id)) {
      change.remove(extent.id)
    }
  }

  proof blanks_are_cleared(layout, old change, change, place)
}

fn fill_gaps(layout: Layout, tier: Size, start: Size, end: Size, edit change: Change) {
  spec earlier = old change

  proved require change.next_id >= layout.next_id
  claim change.next_id >= earlier.next_id
  claim only_adds_blanks(layout, earlier, change, tier, start, end)
  claim every part: Extent {
    if is_vacant(it => earlier.has(layout.spans, it), tier, start, end, part) {
      is_held(it => change.has(layout.spans, it), tier, part)
    }
  }

  gaps = change.gaps(layout.spans, tier, start, end)
  for at, gap in gaps {
    invariant change.next_id == earlier.next_id + at
    invariant every id: SpanId {
      if earlier.next_id <= Int(id) < change.next_id {
        filled = gaps[Int(id) - earlier.next_id]
        change.touched.has(id)
          and is_span(change.written.by_id.get(id), tier, filled.start, filled.end, "")
      } else {
        agree_on(earlier, change, id)
      }
    }

    _ = change.create(tier, gap.start, gap.end, "")
  }
}
