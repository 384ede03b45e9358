// What each edit does to the spans, for the claims. Nothing here is compiled, and it calls none of
// the code that it judges.

import ./layout { Layout }
import ./meaning {
  gives_way_to, is_blank, is_child, is_divider, is_dividing, is_inside, is_orphan, straddles_either,
}
import ./span_set { Edge, Extent, Labeled, Place, SpanId, SpanSet, has_no_repeats }
import ./splice { Splice }
import ./tier { Rule, Tier }

pub spec fn uses_boundary(spans: SpanSet, position: Int) -> Bool {
  any it: Extent {
    spans.has(it) and (it.start == position or it.end == position)
  }
}

spec fn moved_edge(edge: Int, origin: Int, target: Int) -> Int {
  if edge == origin { target } else { edge }
}

pub spec fn collapses_with_boundary(span: Extent, origin: Int, target: Int) -> Bool {
  moved_edge(span.start, origin, target) >= moved_edge(span.end, origin, target)
}

// Whether a span would be there if the boundary were moved, with no regard for the rules.
pub spec fn boundary_move_leaves(spans: SpanSet, origin: Int, target: Int, it: Extent) -> Bool {
  spans.by_id.get(it.id) is some(was)
    and it.tier == was.extent.tier
    and it.start == moved_edge(was.extent.start, origin, target)
    and it.end == moved_edge(was.extent.end, origin, target)
}

// Whether `now` is what moving a boundary makes of `was`. None stands for an id with no span.
pub spec fn follows_boundary(was: Labeled?, now: Labeled?, origin: Int, target: Int) -> Bool {
  before = was else return now is none
  after = now else return false
  after.label == before.label
    and after.extent.tier == before.extent.tier
    and after.extent.start
      == (if before.extent.start == origin { target } else { before.extent.start })
    and after.extent.end == (if before.extent.end == origin { target } else { before.extent.end })
}

// Whether a span moves with an edge of `top`. That's so for `top` itself, and for each child of one
// that moves, if it has the same edge at the same position and shares it with no parent that stays.
pub spec fn is_carried(layout: Layout, top: Extent, edge: Edge, it: Extent) -> Bool {
  decreases it.tier
  claim if result { is_inside(it, top) and (it == top or it.tier > top.tier) }

  if not shares_edge(layout, top, edge, it) { return false }
  if it == top { return true }
  (any parent: Extent {
    parent.tier < it.tier
      and is_child(layout.tiers, it, parent)
      and is_carried(layout, top, edge, parent)
  })
    and every parent: Extent {
      if parent.tier < it.tier
          and is_child(layout.tiers, it, parent)
          and shares_edge(layout, top, edge, parent) {
        is_carried(layout, top, edge, parent)
      }
    }
}

pub spec fn shares_edge(layout: Layout, top: Extent, edge: Edge, it: Extent) -> Bool {
  layout.spans.has(it) and if edge == :start { it.start == top.start } else { it.end == top.end }
}

// A call to move one edge of a span.
pub spec data EdgeMove { span: Extent, edge: Edge, target: Size }

pub spec fn EdgeMove.takes(self, layout: Layout, it: Extent) -> Bool {
  is_carried(layout, @span, @edge, it)
}

// Where the move puts a span's start.
pub spec fn EdgeMove.start_of(self, layout: Layout, it: Extent) -> Int {
  if @edge == :start and @takes(layout, it) { @target } else { it.start }
}

pub spec fn EdgeMove.end_of(self, layout: Layout, it: Extent) -> Int {
  if @edge == :end and @takes(layout, it) { @target } else { it.end }
}

pub spec fn EdgeMove.collapses(self, layout: Layout, it: Extent) -> Bool {
  @start_of(layout, it) >= @end_of(layout, it)
}

// Whether a span would be there if the move were made, with no regard for the rules.
pub spec fn EdgeMove.leaves(self, layout: Layout, it: Extent) -> Bool {
  layout.spans.by_id.get(it.id) is some(was)
    and it.tier == was.extent.tier
    and it.start == @start_of(layout, was.extent)
    and it.end == @end_of(layout, was.extent)
}

// Whether `now` is what the move makes of the spans. None comes or goes, and each keeps its id,
// tier and label.
pub spec fn EdgeMove.makes(self, before: Layout, now: fn(SpanId) -> Labeled?) -> Bool {
  every id: SpanId {
    if before.spans.by_id.get(id) is some(was) {
      is_span(
        now(id),
        was.extent.tier,
        @start_of(before, was.extent),
        @end_of(before, was.extent),
        was.label,
      )
    } else {
      now(id) is none
    }
  }
}

// A split cuts the span itself, and each straddling child of a span that it cuts.
pub spec fn is_split(
  before: Layout,
  after: SpanSet,
  span: Extent,
  position: Int,
  second: SpanId,
) -> Bool {
  opaque
  Int(second) == before.next_id and any wholes: List<Extent> {
    wholes.first() == span
      and are_reached(before, span, position, wholes)
      and are_cut(before, it => after.by_id.get(it), wholes, position)
  }
}

pub spec fn are_reached(layout: Layout, span: Extent, position: Int, wholes: [Extent]) -> Bool {
  has_no_repeats(wholes) and every it: Extent {
    wholes.has(it) == (it == span or is_reached(layout, span, position, wholes, it))
  }
}

// Whether a span straddles the position, and is a child of `top` or of one of the others.
pub spec fn is_reached(
  layout: Layout,
  top: Extent,
  position: Int,
  others: [Extent],
  span: Extent,
) -> Bool {
  layout.spans.has(span)
    and span.start < position < span.end
    and (is_child(layout.tiers, span, top)
      or any other in others { is_child(layout.tiers, span, other) })
}

// Each of the wholes leaves its id to its first part, and its second takes the next id that's free.
// Every other id has the span that it had, or still has none.
pub spec fn are_cut(
  before: Layout,
  now: fn(SpanId) -> Labeled?,
  wholes: [Extent],
  position: Int,
) -> Bool {
  every id: SpanId {
    if 0 <= Int(id) - before.next_id < wholes.size {
      whole = wholes[Int(id) - before.next_id]
      is_part(before, now(id), whole.id, position, whole.end)
    } else if wholes.any(it => it.id == id) {
      before.spans.by_id.get(id) is some(whole)
        and is_part(before, now(id), id, whole.extent.start, position)
    } else {
      now(id) == before.spans.by_id.get(id)
    }
  }
}

// Whether there's a span from `start` to `end`, with the tier and the label that another had.
pub spec fn is_part(before: Layout, span: Labeled?, whole: SpanId, start: Int, end: Int) -> Bool {
  before.spans.by_id.get(whole) is some(was)
    and is_span(span, was.extent.tier, start, end, was.label)
}

pub spec fn is_span(span: Labeled?, tier: Int, start: Int, end: Int, label: Str) -> Bool {
  span is some(it)
    and it.extent.tier == tier
    and it.extent.start == start
    and it.extent.end == end
    and it.label == label
}

pub spec fn is_relabeled(before: Layout, after: SpanSet, span: Extent, label: Str) -> Bool {
  is_span(after.by_id.get(span.id), span.tier, span.start, span.end, label) and every id: SpanId {
    id == span.id or after.by_id.get(id) == before.spans.by_id.get(id)
  }
}

// A removal takes the span, and the blank spans that it leaves with no parent. `with_children`, it
// takes the labeled ones too.
pub spec fn is_removed(before: Layout, after: SpanSet, span: Extent, with_children: Bool) -> Bool {
  opaque
  every id: SpanId {
    if before.spans.by_id.get(id) is some(was)
        and not is_taken(before, it => after.has(it), span, with_children, was) {
      after.by_id.get(id) == was
    } else {
      not after.by_id.has(id)
    }
  }
}

pub spec fn is_taken(
  before: Layout,
  is_left: fn(Extent) -> Bool,
  span: Extent,
  with_children: Bool,
  it: Labeled,
) -> Bool {
  it.extent == span
    or ((with_children or is_blank(before.tiers, it))
      and is_orphan(is_left, before.tiers, it.extent))
}

// A join stretches one span over the other, which is gone. Every other span stays as it was, and
// any that's new is a blank one, on a tier that divides theirs.
pub spec fn is_joined(
  before: Layout,
  after: SpanSet,
  kept: Extent,
  other: Extent,
  label: Str,
) -> Bool {
  opaque
  is_span(
    after.by_id.get(kept.id),
    kept.tier,
    min(kept.start, other.start),
    max(kept.end, other.end),
    label,
  )
    and not after.by_id.has(other.id)
    and every id: SpanId {
      id == kept.id
        or id == other.id
        or after.by_id.get(id) == before.spans.by_id.get(id)
        or (after.by_id.get(id) is some(span) and is_new_blank(before, span, kept.tier))
    }
}

pub spec fn is_new_blank(before: Layout, span: Labeled, top: Int) -> Bool {
  Int(span.extent.id) >= before.next_id
    and span.label == ""
    and is_divider(before.tiers, span.extent.tier, top)
}

// The span is there under a new id, and all else that has changed is blank.
pub spec fn is_added(before: Layout, after: SpanSet, place: Place, label: Str, id: SpanId) -> Bool {
  opaque
  Int(id) >= before.next_id
    and is_span(after.by_id.get(id), place.tier, place.start, place.end, label)
    and every other: SpanId {
      other == id
        or after.by_id.get(other) == before.spans.by_id.get(other)
        or makes_way(before, other, after.by_id.get(other), place)
    }
}

// Whether an id may come to have the span `now`, or none, when a span is added. It has to be a new
// id, or that of a blank span that the added one overlaps on its own tier or cuts on a tier below.
// An id that isn't new can only stay with a part of the span that had it.
pub spec fn makes_way(before: Layout, id: SpanId, now: Labeled?, place: Place) -> Bool {
  Place { tier, start, end } = place
  is_free = match before.spans.by_id.get(id) {
    some(was) => is_blank(before.tiers, was)
      and if was.extent.tier == tier {
        was.extent.overlaps(start, end)
      } else {
        is_divider(before.tiers, was.extent.tier, tier) and straddles_either(was.extent, start, end)
      }
    none => Int(id) >= before.next_id
  }

  span = now else return is_free
  is_free
    and is_blank(before.tiers, span)
    and gives_way_to(before.tiers, span.extent.tier, tier)
    and if before.spans.by_id.get(id) is some(was) {
      span.extent.tier == was.extent.tier and is_inside(span.extent, was.extent)
    } else {
      true
    }
}

// The tier comes after the others, whose spans are as they were. If it has any itself, they're
// blank.
pub spec fn is_declared(before: Layout, after: Layout, name: Str, rule: Rule) -> Bool {
  after.tiers.size == before.tiers.size + 1
    and before.tiers.is_prefix_of(after.tiers)
    and after.tiers[before.tiers.size].name == name
    and after.tiers[before.tiers.size].rule == rule
    and every id: SpanId {
      after.spans.by_id.get(id) == before.spans.by_id.get(id)
        or (after.spans.by_id.get(id) is some(span)
          and Int(id) >= before.next_id
          and span.extent.tier == before.tiers.size
          and is_blank(after.tiers, span))
    }
}

// Where a token edit puts a span's start.
pub spec fn spliced_start(splice: Splice, edge: Int) -> Int {
  if splice.start < splice.end { return replaced_edge(splice, edge) }
  stays = edge < splice.start or (edge == splice.start and splice.side == :after)
  if stays { edge } else { edge + splice.count }
}

pub spec fn spliced_end(splice: Splice, edge: Int) -> Int {
  if splice.start < splice.end { return replaced_edge(splice, edge) }
  stays = edge < splice.start or (edge == splice.start and splice.side != :before)
  if stays { edge } else { edge + splice.count }
}

spec fn replaced_edge(splice: Splice, edge: Int) -> Int {
  new_end = splice.start + splice.count
  if edge <= splice.start { return edge }
  if edge >= splice.end { return edge + new_end - splice.end }
  if edge > new_end { new_end } else { edge }
}

pub spec fn is_emptied(splice: Splice, span: Extent) -> Bool {
  spliced_start(splice, span.start) >= spliced_end(splice, span.end)
}

// Whether `now` is what a token edit makes of `was`.
pub spec fn follows(splice: Splice, was: Labeled, now: Labeled?) -> Bool {
  Extent { tier, start, end, .. } = was.extent
  if is_emptied(splice, was.extent) { return now is none }
  is_span(now, tier, spliced_start(splice, start), spliced_end(splice, end), was.label)
}

// Whether a span is blank, and covers just the tokens of an insertion for neither side.
pub spec fn is_blank_for(tiers: [Tier], splice: Splice, span: Labeled) -> Bool {
  splice.start == splice.end
    and splice.side == :neither
    and is_blank(tiers, span)
    and span.extent.start == splice.start
    and span.extent.end == splice.start + splice.count
}

// Every span follows a token edit, and any that's new is a blank one for the new tokens. The tiers'
// rules then settle which tiers have one.
pub spec fn is_spliced(before: Layout, after: SpanSet, splice: Splice) -> Bool {
  opaque
  every id: SpanId {
    if before.spans.by_id.get(id) is some(was) {
      follows(splice, was, after.by_id.get(id))
    } else if after.by_id.get(id) is some(span) {
      Int(id) >= before.next_id and is_blank_for(before.tiers, splice, span)
    } else {
      true
    }
  }
}

// Whether no span runs past the last token. That follows for dividing tiers, whose spans are inside
// those of another.
pub spec fn ends_by(layout: Layout, size: Int) -> Bool {
  opaque
  every _, span in layout.spans.by_id {
    span.extent.end <= size or is_dividing(layout.tiers, span.extent.tier)
  }
}

// Whether each span that's new has an id that has never been used.
pub spec fn has_fresh_ids(before: Layout, after: Layout) -> Bool {
  opaque
  after.next_id >= before.next_id
    and every id, _ in after.spans.by_id { before.spans.by_id.has(id) or Int(id) >= before.next_id }
}
