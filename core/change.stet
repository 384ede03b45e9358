// An edit that has been planned but not made. It's laid over the spans as they were `before`, so
// the rules can be checked on the outcome while nothing has changed yet.

import ./span_set { Extent, SpanId, SpanSet }

pub type Change {
  // The spans that are new, and the new versions of those that change.
  pub readonly written: SpanSet = SpanSet.new(),
  // The ids of the spans that are written or removed.
  pub readonly touched: Set<SpanId> = Set(),
  pub readonly next_id: Int,
}

pub fn Change.new(next_id: Int) -> Change { Change { next_id } }

pub fn Change.put(edit self, extent: Extent, take label: Text) {
  @touched.add(extent.id)
  @written.put(extent, label)
}

pub fn Change.create(edit self, tier: Size, start: Size, end: Size, take label: Text) -> SpanId {
  require start < end

  id = SpanId(@next_id)
  @next_id += 1
  @put(Extent { id, tier, start, end }, label)
  id
}

pub fn Change.remove(edit self, id: SpanId) {
  @touched.add(id)
  @written.remove(id)
}

// Returns what `SpanSet.overlapping` would after the change.
pub fn Change.overlapping(
  self,
  before: SpanSet,
  tier: Size,
  start: Size,
  end: Size,
) -> List<Extent> {
  var found = before.overlapping(tier, start, end)
  found.retain(extent => not @touched.has(extent.id))
  found.append(@written.overlapping(tier, start, end))
  found
}

pub fn Change.apply_to(self, edit spans: SpanSet) {
  for id in @touched {
    match @written.by_id.get(id) {
      some(span) => spans.put(span.extent, span.label)
      none => spans.remove(id)
    }
  }
}
