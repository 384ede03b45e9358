// Finds the spans of a tier that stand in some relation to a span or a position, in no particular
// order.

import ./span_set { Edge, Extent, SpanSet, has_no_repeats, is_found_or_late }

pub fn containing(spans: SpanSet, tier: Size, span: Extent) -> List<Extent> {
  claim has_no_repeats(result)
  claim every it: Extent {
    result.has(it)
      == (is_other(spans, tier, span, it) and it.start <= span.start and span.end <= it.end)
  }

  // Any such span covers the first token, so the search needn't be as wide as the span.
  spans.overlapping(tier, span.start, span.start + 1).filter(it => it != span and it.contains(span))
}

pub fn inside(spans: SpanSet, tier: Size, span: Extent) -> List<Extent> {
  claim has_no_repeats(result)
  claim every it: Extent {
    result.has(it)
      == (is_other(spans, tier, span, it) and span.start <= it.start and it.end <= span.end)
  }

  spans.overlapping(tier, span.start, span.end).filter(it => it != span and span.contains(it))
}

pub fn overlapping(spans: SpanSet, tier: Size, span: Extent) -> List<Extent> {
  claim has_no_repeats(result)
  claim every it: Extent {
    result.has(it)
      == (is_other(spans, tier, span, it) and max(it.start, span.start) < min(it.end, span.end))
  }

  spans.overlapping(tier, span.start, span.end).filter(it => it != span)
}

// With a limit, returns those that come first in reading order.
pub fn following(spans: SpanSet, tier: Size, span: Extent, limit: Size?) -> List<Extent> {
  claim has_no_repeats(result)
    and every it in result { is_other(spans, tier, span, it) and it.start >= span.end }
  claim if limit is some(most) { result.size <= most }
  claim every it: Extent {
    if is_other(spans, tier, span, it) and it.start >= span.end {
      result.has(it) or (limit == result.size and every other in result { other.precedes(it) })
    }
  }

  var found = spans.starting_from(tier, span.end, limit)
  if limit is some(most) {
    span_set.sort_extents(edit found)

    proof first_ones_come_first(found, most)
    found.truncate(most)
  }

  found
}

proof fn first_ones_come_first(sorted: [Extent], most: Size) {
  require every j in 0..sorted.size {
    every i in 0..j { sorted[i].precedes(sorted[j]) }
  }

  claim every it: Extent {
    if is_found_or_late(sorted, most, it) and not sorted[..min(most, sorted.size)].has(it) {
      most <= sorted.size and every i in 0..most { sorted[i].precedes(it) }
    }
  }
}

// Returns the spans that start or end at a position.
pub fn bounded_at(spans: SpanSet, tier: Size, position: Size) -> List<Extent> {
  claim every it: Extent {
    result.has(it)
      == (spans.has(it) and it.tier == tier and (it.start == position or it.end == position))
  }

  nearby = spans.overlapping(tier, max(position - 1, 0), position + 1)
  nearby.filter(it => it.start == position or it.end == position)
}

// Returns the spans that have this edge at a position.
pub fn with_edge_at(spans: SpanSet, tier: Size, edge: Edge, position: Size) -> List<Extent> {
  claim every it: Extent {
    result.has(it) == (spans.has(it) and it.tier == tier and it.position_of(edge) == position)
  }

  bounded_at(spans, tier, position).filter(it => it.position_of(edge) == position)
}

spec fn is_other(spans: SpanSet, tier: Size, span: Extent, it: Extent) -> Bool {
  spans.has(it) and it.tier == tier and it != span
}
