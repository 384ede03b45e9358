// An edit to the tokens, and how the spans follow it. Boundaries keep their order, so no span can
// come to overlap another or stick out of its parent.

import ./lemmas/splicing { are_filled, has_new_tokens, have_moved }
import ./outcomes { follows, is_emptied, spliced_end, spliced_start }
import ./span_set { Extent, SpanId, SpanSet, has_no_repeats, last_position }
import ./tier { Tier, are_in_order }

// Which of the spans that have an edge right at an insertion get the new tokens.
pub type Side =
  | before  // Those that end there.
  | after   // Those that start there.
  | neither

// Puts `count` new tokens in place of those from `start` up to `end`. If those two are equal, it's
// an insertion, and only then does the side matter.
pub data Splice { start: Size, end: Size, count: Size, side: Side = :neither } where start <= end

fn Splice.growth(self) -> Int { @count - (@end - @start) }

// Returns where a span's edge goes. `is_pushed` says whether it goes after tokens that are inserted
// right at it.
fn Splice.new_position(self, edge: Size, is_pushed: Bool) -> Size {
  shifts = if @start == edge == @end { is_pushed } else { edge >= @end }
  if shifts { edge + @growth() } else { min(edge, @start + @count) }
}

// Returns where a span goes, or none if it's left with no tokens.
fn Splice.move(self, extent: Extent) -> Extent? {
  claim if result is some(moved) {
    moved.id == extent.id
      and moved.tier == extent.tier
      and moved.start == spliced_start(self, extent.start)
      and moved.end == spliced_end(self, extent.end)
  } else {
    is_emptied(self, extent)
  }

  start = @new_position(extent.start, is_pushed: @side != :after)
  end = @new_position(extent.end, is_pushed: @side == :before)
  if start < end { Extent { ..extent, start, end } } else { none }
}

// Returns the tier's spans that would be left with no tokens, in no particular order.
pub fn Splice.emptied(self, spans: SpanSet, tier: Size) -> List<Extent> {
  claim has_no_repeats(result)
  claim every it: Extent {
    result.has(it) == (spans.has(it) and it.tier == tier and is_emptied(self, it))
  }

  spans.overlapping(tier, @start, @end).filter(it => @move(it) is none)
}

// Moves the tier's spans, and removes those that are left with no tokens.
pub fn Splice.move_tier(self, edit spans: SpanSet, tier: Size) {
  claim every id: SpanId {
    if (old spans).by_id.get(id) is some(was) and was.extent.tier == tier {
      follows(self, was, spans.by_id.get(id))
    } else {
      spans.by_id.get(id) == (old spans).by_id.get(id)
    }
  }

  if @growth() == 0 { return }

  // The search starts a token early, since a span that ends at an insertion may grow.
  extents = spans.overlapping(tier, max(@start - 1, 0), last_position)
  for at, extent in extents {
    invariant every id: SpanId {
      if (old spans).by_id.get(id) is some(was) and extents[..at].has(was.extent) {
        follows(self, was, spans.by_id.get(id))
      } else {
        spans.by_id.get(id) == (old spans).by_id.get(id)
      }
    }

    match @move(extent) {
      some(moved) => spans.put(moved, spans.by_id[extent.id].label)
      none => spans.remove(extent.id)
    }
  }
}

// Once the spans have moved, gives the new tokens a blank span on each tier that has a gap there.
pub fn Splice.fill_gaps(self, tiers: [Tier], edit spans: SpanSet, edit next_id: Int) {
  proved require are_in_order(tiers) and every id, _ in spans.by_id { Int(id) < next_id }
  claim are_filled(tiers, old spans, spans, self, tiers.size)
  claim next_id >= old next_id
  claim every id, _ in spans.by_id {
    (old spans).by_id.has(id) or old next_id <= Int(id) < next_id
  }

  if not @may_open_gaps() { return }

  // A parent comes before its children, so a new blank span is divided in its turn.
  for index, tier in tiers {
    invariant are_filled(tiers, old spans, spans, self, index)
    invariant next_id >= old next_id
    invariant every id, _ in spans.by_id {
      (old spans).by_id.has(id) or old next_id <= Int(id) < next_id
    }

    parent = tier.parent else continue
    if tier.rule.is_dividing()
        and @is_covered_by(spans, parent)
        and not @is_covered_by(spans, index) {
      spans.put(
        Extent { id: SpanId(next_id), tier: index, start: @start, end: @start + @count },
        "",
      )
      next_id += 1
    }
  }
}

// Whether it can pull two spans apart, which is the only way to open a gap in a dividing tier.
pub fn Splice.may_open_gaps(self) -> Bool { @start == @end and @count > 0 and @side == :neither }

// Whether a tier, once its spans have moved, covers any of the new tokens.
fn Splice.is_covered_by(self, spans: SpanSet, tier: Size) -> Bool {
  claim result == has_new_tokens(spans, self, tier)

  not spans.overlapping(tier, @start, @start + @count).is_empty()
}
