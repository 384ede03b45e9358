// An edit to the tokens, and how the spans follow it. Boundaries keep their order, so no span can
// come to overlap another or stick out of its parent.

import ./span_set { Extent, SpanSet, last_position }

// Which of the spans that have an edge right at an insertion get the new tokens.
pub type Side =
  | before  // Those that end there.
  | after   // Those that start there.
  | neither

// Puts `count` new tokens in place of those from `start` up to `end`. If those two are equal, it's
// an insertion, and only then does the side matter.
pub data Splice { start: Size, end: Size, count: Size, side: Side = :neither } where start <= end

fn Splice.growth(self) -> Int { @count - (@end - @start) }

// `is_pushed` says whether the edge goes after tokens that are inserted right at it.
fn Splice.move_edge(self, edge: Size, is_pushed: Bool) -> Size {
  shifts = if @start == edge == @end { is_pushed } else { edge >= @end }
  if shifts { edge + @growth() } else { min(edge, @start + @count) }
}

// Returns where a span goes, or none if it's left with no tokens.
fn Splice.move(self, extent: Extent) -> Extent? {
  start = @move_edge(extent.start, is_pushed: @side != :after)
  end = @move_edge(extent.end, is_pushed: @side == :before)
  if start < end { Extent { ..extent, start, end } } else { none }
}

// Returns the tier's spans that would be left with no tokens, in no particular order.
pub fn Splice.emptied(self, spans: SpanSet, tier: Size) -> List<Extent> {
  spans.overlapping(tier, @start, @end).filter(it => @move(it) is none)
}

// Moves the tier's spans, and removes those that are left with no tokens.
pub fn Splice.move_tier(self, edit spans: SpanSet, tier: Size) {
  if @growth() == 0 { return }

  // The search starts a token early, since a span that ends at an insertion may grow.
  for extent in spans.overlapping(tier, max(@start - 1, 0), last_position) {
    match @move(extent) {
      some(moved) => spans.put(moved, spans.by_id[extent.id].label)
      none => spans.remove(extent.id)
    }
  }
}

// Whether a tier, once its spans have moved, covers any of the new tokens.
pub fn Splice.is_covered_by(self, spans: SpanSet, tier: Size) -> Bool {
  not spans.overlapping(tier, @start, @start + @count).is_empty()
}

// Whether it can pull two spans apart, which is the only way to open a gap in a dividing tier.
pub fn Splice.may_open_gaps(self) -> Bool { @start == @end and @count > 0 and @side == :neither }
