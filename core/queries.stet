// Finds the spans of a tier that stand in some relation to a span or a position, in no particular
// order.

import ./span_set { Extent, SpanSet }

pub fn containing(spans: SpanSet, tier: Size, span: Extent) -> List<Extent> {
  claim every it: Extent {
    result.has(it)
      == (is_other(spans, tier, span, it) and it.start <= span.start and span.end <= it.end)
  }

  // Any such span covers the first token, so the search needn't be as wide as the span.
  spans.overlapping(tier, span.start, span.start + 1).filter(it => it != span and it.contains(span))
}

pub fn inside(spans: SpanSet, tier: Size, span: Extent) -> List<Extent> {
  claim every it: Extent {
    result.has(it)
      == (is_other(spans, tier, span, it) and span.start <= it.start and it.end <= span.end)
  }

  spans.overlapping(tier, span.start, span.end).filter(it => it != span and span.contains(it))
}

pub fn overlapping(spans: SpanSet, tier: Size, span: Extent) -> List<Extent> {
  claim every it: Extent {
    result.has(it)
      == (is_other(spans, tier, span, it) and max(it.start, span.start) < min(it.end, span.end))
  }

  spans.overlapping(tier, span.start, span.end).filter(it => it != span)
}

// With a limit, returns those that come first in reading order.
pub fn following(spans: SpanSet, tier: Size, span: Extent, limit: Size?) -> List<Extent> {
  claim if limit is none {
    every it: Extent {
      result.has(it) == (is_other(spans, tier, span, it) and it.start >= span.end)
    }
  }

  var found = spans.starting_from(tier, span.end, limit)
  if limit is some(most) {
    span_set.sort_extents(edit found)
    found.truncate(most)
  }

  found
}

// Returns the spans that start or end at a position.
pub fn bounded_at(spans: SpanSet, tier: Size, position: Size) -> List<Extent> {
  claim every it: Extent {
    result.has(it)
      == (spans.has(it) and it.tier == tier and (it.start == position or it.end == position))
  }

  nearby = spans.overlapping(tier, max(position - 1, 0), position + 1)
  nearby.filter(it => it.start == position or it.end == position)
}

spec fn is_other(spans: SpanSet, tier: Size, span: Extent, it: Extent) -> Bool {
  spans.has(it) and it.tier == tier and it != span
}
