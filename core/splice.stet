// An edit to the tokens, and how the spans follow it. Boundaries keep their order, so no span can
// come to overlap another or stick out of its parent.

import ./span_set { Extent, SpanSet, last_position }

// Puts `count` new tokens in place of those from `start` up to `end`.
pub data Splice { start: Size, end: Size, count: Size } where start < end

fn Splice.growth(self) -> Int { @count - (@end - @start) }

fn Splice.move_edge(self, edge: Size) -> Size {
  if edge >= @end { edge + @growth() } else { min(edge, @start + @count) }
}

// Returns where a span goes, or none if it's left with no tokens.
fn Splice.move(self, extent: Extent) -> Extent? {
  (start, end) = (@move_edge(extent.start), @move_edge(extent.end))
  if start < end { Extent { ..extent, start, end } } else { none }
}

// Returns the tier's spans that would be left with no tokens, in no particular order.
pub fn Splice.emptied(self, spans: SpanSet, tier: Size) -> List<Extent> {
  spans.overlapping(tier, @start, @end).filter(it => @move(it) is none)
}

// Moves the tier's spans, and removes those that are left with no tokens.
pub fn Splice.move_tier(self, edit spans: SpanSet, tier: Size) {
  if @growth() == 0 { return }

  for extent in spans.overlapping(tier, @start, last_position) {
    match @move(extent) {
      some(moved) => spans.put(moved, spans.by_id[extent.id].label)
      none => spans.remove(extent.id)
    }
  }
}
