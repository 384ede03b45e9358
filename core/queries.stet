// Finds the spans of a tier that stand in some relation to a span or a position, in no particular
// order.

import ./span_set { Extent, SpanSet }

pub fn containing(spans: SpanSet, tier: Size, span: Extent) -> List<Extent> {
  // Any such span covers the first token, so the search needn't be as wide as the span.
  spans.overlapping(tier, span.start, span.start + 1).filter(it => it != span and it.contains(span))
}

pub fn inside(spans: SpanSet, tier: Size, span: Extent) -> List<Extent> {
  spans.overlapping(tier, span.start, span.end).filter(it => it != span and span.contains(it))
}

pub fn overlapping(spans: SpanSet, tier: Size, span: Extent) -> List<Extent> {
  spans.overlapping(tier, span.start, span.end).filter(it => it != span)
}

// Returns the spans that start or end at a position.
pub fn bounded_at(spans: SpanSet, tier: Size, position: Size) -> List<Extent> {
  nearby = spans.overlapping(tier, max(position - 1, 0), position + 1)
  nearby.filter(it => it.start == position or it.end == position)
}
