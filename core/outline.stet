// The outermost of some spans. However heavily the spans overlap, one binary search of these says
// whether any of them contains a span or overlaps a stretch.

import ./meaning { is_inside }
import ./span_set { Extent }
import ./stretch { Stretch }

pub type Outline { pub readonly spans: List<Extent> }
  claim is_rising(@spans)

spec fn is_rising(spans: [Extent]) -> Bool {
  every j in 0..spans.size {
    every i in 0..j {
      spans[i].start <= spans[j].start and spans[i].end < spans[j].end
    }
  }
}

pub fn Outline.new(take extents: List<Extent>) -> Outline {
  claim every it in result.spans { (old extents).has(it) }
  claim every it in old extents { result.spans.any(outer => is_inside(it, outer)) }

  if extents.size <= 1 { return Outline { spans: extents } }
  extents.sort_by(it => it.start)
  var spans = List<Extent>()
  for at, extent in extents {
    invariant is_rising(spans) and every it in spans { extents[..at].has(it) }
    invariant every it in extents[..at] { spans.any(outer => is_inside(it, outer)) }

    if spans.last() is some(last) and extent.end <= last.end { continue }
    spans.push(extent)
  }

  Outline { spans }
}

pub fn Outline.contains(self, part: Extent) -> Bool {
  claim result == @spans.any(it => is_inside(part, it))

  @first_reaching(part.end) is some(span) and span.start <= part.start
}

pub fn Outline.overlaps(self, stretch: Stretch) -> Bool {
  claim result == @spans.any(it => it.overlaps(stretch.start, stretch.end))

  @first_reaching(stretch.start + 1) is some(span) and span.start < stretch.end
}

// Trims from a span what it shares with the spans that cover its first token and its last. Any part
// of the span that doesn't overlap the result is inside one of those, so splitting or stretching a
// long parent doesn't cost a look at all its children. The result may end before it starts.
pub fn Outline.unshared_stretch(self, span: Extent) -> Stretch {
  claim every part: Extent {
    if is_inside(part, span) {
      part.overlaps(result.start, result.end) or @spans.any(it => is_inside(part, it))
    }
  }

  claim every token in span.start..span.end {
    result.has(token) or @spans.any(it => it.start <= token < it.end)
  }

  start = max(span.start, @last_starting_by(span.start)?.end else span.start)
  end = min(span.end, @first_reaching(span.end)?.start else span.end)
  Stretch { start, end }
}

// Of the spans that end at or after a position, returns the one that starts first.
fn Outline.first_reaching(self, position: Int) -> Extent? {
  claim if result is some(span) { @spans.has(span) and span.end >= position }
  claim every it in @spans {
    if it.end >= position { result is some(span) and span.start <= it.start }
  }

  @spans.get(@spans.partition_point(it => it.end < position))
}

// Of the spans that start at or before a position, returns the one that ends last.
fn Outline.last_starting_by(self, position: Int) -> Extent? {
  claim if result is some(span) { @spans.has(span) and span.start <= position }

  @spans.get(@spans.partition_point(it => it.start <= position) - 1)
}
