// Finds the spans of a tier that stand in some relation to one span, in no particular order.

import ./span_set { Extent, SpanSet }

pub fn containing(spans: SpanSet, tier: Size, span: Extent) -> List<Extent> {
  // Any such span covers the first token, so the search needn't be as wide as the span.
  spans.overlapping(tier, span.start, span.start + 1).filter(it => it != span and it.contains(span))
}

pub fn inside(spans: SpanSet, tier: Size, span: Extent) -> List<Extent> {
  spans.overlapping(tier, span.start, span.end).filter(it => it != span and span.contains(it))
}

pub fn overlapping(spans: SpanSet, tier: Size, span: Extent) -> List<Extent> {
  spans.overlapping(tier, span.start, span.end).filter(it => it != span)
}
