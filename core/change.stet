// An edit that has been planned but not made. It's laid over the spans as they were `before`, so
// the rules can be checked on the outcome while nothing has changed yet.
//
// Each edit's plan is made by its own file in edits/. A plan may break a rule, and is then refused
// by the layout, so nothing there has to look out for spans that are in the way.

import ./meaning { is_covered, is_vacant }
import ./span_set { Extent, Labeled, SpanId, SpanSet }
import ./stretch { Stretch }

pub type Change {
  // The spans that are new, and the new versions of those that change.
  pub readonly written: SpanSet = SpanSet.new(),
  // The ids of the spans that are written or removed.
  pub readonly touched: Set<SpanId> = Set(),
  pub readonly next_id: Int,
}
  claim every id, _ in @written.by_id { @touched.has(id) and Int(id) < @next_id }

// Whether the span is there after the change.
pub spec fn Change.has(self, before: SpanSet, extent: Extent) -> Bool {
  @written.has(extent) or (before.has(extent) and not @touched.has(extent.id))
}

// The span that has this id after the change.
pub spec fn Change.get(self, before: SpanSet, id: SpanId) -> Labeled? {
  if @touched.has(id) { @written.by_id.get(id) } else { before.by_id.get(id) }
}

// Whether `after` is what the change makes of the spans.
pub spec fn Change.makes(self, before: SpanSet, after: SpanSet) -> Bool {
  every id: SpanId { after.by_id.get(id) == @get(before, id) }
}

pub spec fn agree_on(a: Change, b: Change, id: SpanId) -> Bool {
  a.touched.has(id) == b.touched.has(id) and a.written.by_id.get(id) == b.written.by_id.get(id)
}

pub fn Change.new(next_id: Int) -> Change { Change { next_id } }

pub fn Change.put(edit self, extent: Extent, take label: Text) {
  require Int(extent.id) < @next_id

  @touched.add(extent.id)
  @written.put(extent, label)
}

pub fn Change.create(edit self, tier: Size, start: Size, end: Size, take label: Text) -> SpanId {
  require start < end

  id = SpanId(@next_id)
  @next_id += 1
  @put(Extent { id, tier, start, end }, label)
  id
}

// Cuts a span in two. The first part keeps the id, and both keep the label. Returns the second's
// id.
pub fn Change.cut(edit self, extent: Extent, label: Str, position: Size) -> SpanId {
  require extent.start < position < extent.end
  claim Int(result) == old @next_id and @next_id == old @next_id + 1
  claim @written.by_id.get(extent.id) is some(first)
    and first.extent == Extent { ..extent, end: position }
    and first.label == label
  claim @written.by_id.get(result) is some(second)
    and second.extent == Extent { ..extent, id: result, start: position }
    and second.label == label
  claim every id: SpanId {
    id == extent.id
      or id == result
      or (@written.by_id.get(id) == (old @written).by_id.get(id)
        and @touched.has(id) == (old @touched).has(id))
  }

  @put(Extent { ..extent, end: position }, label)
  @create(extent.tier, position, extent.end, label)
}

pub fn Change.remove(edit self, id: SpanId) {
  @touched.add(id)
  @written.remove(id)
}

// Returns the label of a span that's there after the change.
pub fn Change.label(self, before: SpanSet, id: SpanId) -> Text {
  span = (@written.by_id.get(id) else before.by_id.get(id)) else panic("the id came from a search")
  span.label
}

// Returns what `SpanSet.overlapping` would after the change.
pub fn Change.overlapping(
  self,
  before: SpanSet,
  tier: Size,
  start: Size,
  end: Size,
) -> List<Extent> {
  claim every it in result {
    @has(before, it) and it.tier == tier and it.overlaps(start, end)
  }

  claim every it: Extent {
    if @has(before, it) and it.tier == tier and it.overlaps(start, end) { result.has(it) }
  }

  var found = before.overlapping(tier, start, end)
  found.retain(extent => not @touched.has(extent.id))
  found.append(@written.overlapping(tier, start, end))
  found
}

// Returns what `SpanSet.near` would after the change.
pub fn Change.near(self, before: SpanSet, tier: Size, stretches: [Stretch]) -> List<Extent> {
  claim every it in result { @has(before, it) and it.tier == tier }
  claim every it: Extent {
    if @has(before, it) and it.tier == tier and it.overlaps_any(stretches) { result.has(it) }
  }

  if stretches.is_empty() { return [] }
  var found = before.near(tier, stretches)
  found.retain(extent => not @touched.has(extent.id))
  found.append(@written.near(tier, stretches))
  found
}

// Returns the tier's spans that are new, and the new versions of those that change.
pub fn Change.written_on(self, tier: Size) -> List<Extent> {
  claim every it: Extent { result.has(it) == (@written.has(it) and it.tier == tier) }

  var found = List<Extent>()
  for _, span in @written.by_id {
    if span.extent.tier == tier { found.push(span.extent) }
  }

  found
}

// Returns the tier's spans that change or go, as they were.
pub fn Change.former_on(self, before: SpanSet, tier: Size) -> List<Extent> {
  claim every it: Extent {
    result.has(it) == (before.has(it) and it.tier == tier and @touched.has(it.id))
  }

  var found = List<Extent>()
  for id in @touched {
    invariant every it: Extent {
      found.has(it)
        == (before.has(it) and it.tier == tier and @touched.has(it.id) and not _rest.has(it.id))
    }

    if before.by_id.get(id) is some(span) and span.extent.tier == tier { found.push(span.extent) }
  }

  found
}

// Returns the stretches from `start` up to `end` that the tier doesn't cover after the change.
pub fn Change.gaps(self, before: SpanSet, tier: Size, start: Size, end: Size) -> List<Stretch> {
  claim every gap in result { start <= gap.start < gap.end <= end }
  claim every gap in result {
    every it: Extent {
      if @has(before, it) and it.tier == tier { not it.overlaps(gap.start, gap.end) }
    }
  }

  claim every token in start..end {
    is_covered(it => @has(before, it), tier, token) or any gap in result { gap.has(token) }
  }

  // Each gap is as long as it can be, and is only given once.
  claim every j in 0..result.size {
    every i in 0..j { result[i].end <= result[j].start }
  }

  claim every part: Extent {
    if is_vacant(it => @has(before, it), tier, start, end, part) {
      any gap in result { gap.start <= part.start and part.end <= gap.end }
    }
  }

  var gaps = List<Stretch>(), covered_to = start
  if start >= end { return gaps }
  extents = @overlapping(before, tier, start, end).sorted_by(it => it.start)

  for at, extent in extents {
    invariant start <= covered_to and every it in extents[..at] { it.end <= covered_to }

    invariant every token in start..covered_to {
      is_covered(it => @has(before, it), tier, token) or any gap in gaps { gap.has(token) }
    }

    invariant every gap in gaps { gap.end <= covered_to }

    invariant every part: Extent {
      if is_vacant(it => @has(before, it), tier, start, end, part) and part.start < covered_to {
        any gap in gaps { gap.start <= part.start and part.end <= gap.end }
      }
    }

    if covered_to < extent.start { gaps.push(Stretch { start: covered_to, end: extent.start }) }
    covered_to = max(covered_to, extent.end)
  }

  if covered_to < end { gaps.push(Stretch { start: covered_to, end }) }
  gaps
}

pub fn Change.apply_to(self, edit spans: SpanSet) {
  claim every it: Extent { spans.has(it) == @has(old spans, it) }
  claim every id: SpanId { spans.by_id.get(id) == @get(old spans, id) }

  for id in @touched {
    invariant every other: SpanId {
      spans.by_id.get(other)
        == if @touched.has(other) and not _rest.has(other) {
          @written.by_id.get(other)
        } else {
          (old spans).by_id.get(other)
        }
    }

    match @written.by_id.get(id) {
      some(span) => spans.put(span.extent, span.label)
      none => spans.remove(id)
    }
  }
}
