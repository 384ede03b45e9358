// A set of labeled spans that can be searched by id or by position. It knows nothing of the rules.

import sorted { SortedMap }

// Identifies a span for as long as it exists. A sequence never uses an id twice.
pub type SpanId = distinct Int

// Where a span is: on which tier, and from token `start` up to but not including token `end`.
pub data Extent { id: SpanId, tier: Size, start: Size, end: Size } where start < end

pub fn Extent.contains(self, other: Extent) -> Bool { @start <= other.start and other.end <= @end }

// Whether the span starts before `end` and ends after `start`. If those two are equal, that means
// that it straddles the position.
pub fn Extent.overlaps(self, start: Int, end: Int) -> Bool { @start < end and start < @end }

// Puts extents in reading order.
pub fn sort_extents(edit extents: List<Extent>) {
  extents.sort_by(extent => (extent.start, extent.end, Int(extent.id)))
}

// The spans of one tier that have about the same length, which is at most `reach`. A span can only
// overlap a position if it starts within its band's reach of it, so a few long spans don't slow
// down the search of the many short ones.
data Band { tier: Size, reach: Size }

fn band_of(extent: Extent) -> Band {
  var reach: Size = 16
  while reach < extent.end - extent.start { reach *= 16 }
  Band { tier: extent.tier, reach }
}

// The tier, the reach, the start, the end and the id.
type IndexKey = (Int, Int, Int, Int, Int)

fn key_of(extent: Extent) -> IndexKey {
  (extent.tier, band_of(extent).reach, extent.start, extent.end, Int(extent.id))
}

fn extent_of(key: IndexKey) -> Extent {
  Extent { id: SpanId(key.4), tier: key.0, start: key.2, end: key.3 }
}

// Comes after the keys of the band's spans that start before `start`, and before the others.
fn Band.key_at(self, start: Int) -> IndexKey { (@tier, @reach, start, 0, 0) }

pub data Labeled { extent: Extent, label: Text }

pub type SpanSet {
  pub readonly by_id: Map<SpanId, Labeled> = Map(),
  index: SortedMap<IndexKey, ()> = SortedMap.new(),
  bands: List<Band> = [],
}

pub fn SpanSet.new() -> SpanSet { SpanSet {} }

// Adds a span, in place of any that has the same id.
pub fn SpanSet.put(edit self, extent: Extent, take label: Text) {
  if @by_id.put(extent.id, Labeled { extent, label }) is some(replaced) {
    _ = @index.remove(key_of(replaced.extent))
  }

  _ = @index.put(key_of(extent), ())
  @bands.push_unique(band_of(extent))
}

pub fn SpanSet.remove(edit self, id: SpanId) {
  if @by_id.swap_remove(id) is some(removed) { _ = @index.remove(key_of(removed.extent)) }
}

// Returns the tier's spans that start before `end` and end after `start`, in no particular order.
pub fn SpanSet.overlapping(self, tier: Size, start: Size, end: Size) -> List<Extent> {
  var found = List<Extent>()
  for band in @bands {
    if band.tier != tier { continue }
    for entry in @index.iter()
        .at_least(band.key_at(start - band.reach))
        .less_than(band.key_at(end)) {
      extent = extent_of(entry.key)
      if start < extent.end { found.push(extent) }
    }
  }

  found
}

// Returns the tier's first `limit` spans that start at or after a position, in reading order.
pub fn SpanSet.starting_from(self, tier: Size, position: Size, limit: Size) -> List<Extent> {
  var found = List<Extent>()
  for band in @bands {
    if band.tier != tier { continue }
    later = @index.iter().at_least(band.key_at(position)).less_than(band.key_at(Int.max_value()))
    for taken, entry in later {
      if taken == limit { break }
      found.push(extent_of(entry.key))
    }
  }

  sort_extents(edit found)
  found.truncate(limit)
  found
}
