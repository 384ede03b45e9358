// A set of labeled spans that can be searched by id or by position. It knows nothing of the rules.

import sorted { Iter, SortedMap }
import ./stretch { Stretch, merge_close }

pub const last_position: Size = 1 << 56

// Identifies a span for as long as it exists. A sequence never uses an id twice. An id means
// something only in its own sequence, and in another it may name an unrelated span.
pub type SpanId = distinct Int

// Where a span is: on which tier, and from token `start` up to but not including token `end`.
pub data Extent { id: SpanId, tier: Size, start: Size, end: Size } where start < end

// Where a span that has no id yet is going to be.
pub data Place { tier: Size, start: Size, end: Size } where start < end

// One of a span's two edges.
pub type Edge = start | end

pub fn Extent.position_of(self, edge: Edge) -> Size {
  match edge {
    :start => @start
    :end => @end
  }
}

pub fn Extent.contains(self, other: Extent) -> Bool { @start <= other.start and other.end <= @end }

// Whether the span starts before `end` and ends after `start`. If those two are equal, that means
// that it straddles the position.
pub spec fn Extent.overlaps(self, start: Int, end: Int) -> Bool { @start < end and start < @end }

pub spec fn Extent.overlaps_any(self, stretches: [Stretch]) -> Bool {
  any stretch in stretches { @overlaps(stretch.start, stretch.end) }
}

pub spec fn has_no_repeats(extents: [Extent]) -> Bool { extents.all_distinct(it => it.id) }

pub spec fn Extent.precedes(self, other: Extent) -> Bool {
  @start < other.start
    or (@start == other.start
      and (@end < other.end or (@end == other.end and Int(@id) < Int(other.id))))
}

// Whether a span is among those found, or else at least `limit` of them come before it.
pub spec fn is_found_or_late(found: [Extent], limit: Size?, span: Extent) -> Bool {
  found.has(span) or (limit is some(most) and found.count(it => it.precedes(span)) >= most)
}

// Puts extents in reading order.
pub fn sort_extents(edit extents: List<Extent>) {
  proved require has_no_repeats(extents)
  claim is_permutation(extents, old extents) and has_no_repeats(extents)
  claim every j in 0..extents.size {
    every i in 0..j { extents[i].precedes(extents[j]) }
  }

  extents.sort_by(extent => (extent.start, extent.end, Int(extent.id)))
}

// The spans of one tier that have about the same length, which is at most `reach`. A span can only
// overlap a position if it starts within its band's reach of it, so a few long spans don't slow
// down the search of the many short ones.
data Band { tier: Size, reach: Size }

fn band_of(extent: Extent) -> Band {
  claim never panics
  claim result.tier == extent.tier and extent.end - extent.start <= result.reach

  for bits in 4..56 by 4 {
    if extent.end - extent.start <= 1 << bits {
      return Band { tier: extent.tier, reach: 1 << bits }
    }
  }

  Band { tier: extent.tier, reach: 1 << 56 }
}

// The tier, the reach, the start, the end and the id.
type IndexKey = (Int, Int, Int, Int, Int)

fn key_of(extent: Extent) -> IndexKey {
  (extent.tier, band_of(extent).reach, extent.start, extent.end, Int(extent.id))
}

fn extent_of(key: IndexKey) -> Extent {
  Extent { id: SpanId(key.4), tier: key.0, start: key.2, end: key.3 }
}

// Comes after the keys of the band's spans that start before `start`, and before the others.
fn Band.key_at(self, start: Int) -> IndexKey { (@tier, @reach, start, 0, 0) }

pub data Labeled { extent: Extent, label: Text }

pub type SpanSet {
  pub readonly by_id: Map<SpanId, Labeled> = Map(),
  index: SortedMap<IndexKey, ()> = SortedMap.new(),
  bands: List<Band> = [],
}
  claim @index.is_valid() and @bands.all_distinct(band => band)
  claim every id, span in @by_id {
    span.extent.id == id and @index.has(key_of(span.extent)) and @bands.has(band_of(span.extent))
  }
  claim every entry in @index.entries() {
    @by_id.get(SpanId(entry.key.4)) is some(span) and key_of(span.extent) == entry.key
  }

pub spec fn SpanSet.has(self, extent: Extent) -> Bool {
  @by_id.get(extent.id) is some(span) and span.extent == extent
}

pub fn SpanSet.new() -> SpanSet {
  claim result.by_id.is_empty()

  SpanSet {}
}

// Adds a span, in place of any that has the same id.
pub fn SpanSet.put(edit self, extent: Extent, take label: Text) {
  claim @by_id.get(extent.id) == Labeled { extent, label: old label }
  claim every id: SpanId { id == extent.id or @by_id.get(id) == (old @by_id).get(id) }

  if @by_id.put(extent.id, Labeled { extent, label }) is some(replaced) {
    _ = @index.remove(key_of(replaced.extent))
  }

  _ = @index.put(key_of(extent), ())
  @bands.push_unique(band_of(extent))
}

pub fn SpanSet.remove(edit self, id: SpanId) {
  claim not @by_id.has(id)
  claim every other: SpanId { other == id or @by_id.get(other) == (old @by_id).get(other) }

  if @by_id.swap_remove(id) is some(removed) { _ = @index.remove(key_of(removed.extent)) }
}

// Returns the tier's spans that start before `end` and end after `start`, in no particular order.
pub fn SpanSet.overlapping(self, tier: Size, start: Size, end: Size) -> List<Extent> {
  claim has_no_repeats(result)
  claim every it in result { @has(it) and it.tier == tier and it.overlaps(start, end) }
  claim every it: Extent {
    if @has(it) and it.tier == tier and it.overlaps(start, end) { result.has(it) }
  }

  var found = List<Extent>()
  for at, band in @bands {
    invariant every it in found { @has(it) and @bands[..at].has(band_of(it)) }
    invariant every it: Extent {
      if @has(it)
          and it.tier == tier
          and it.overlaps(start, end)
          and @bands[..at].has(band_of(it)) {
        found.has(it)
      }
    }

    if band.tier == tier { @add_overlapping(band, start, end, edit found) }
  }

  found
}

// Returns the tier's spans that overlap any of the stretches, and perhaps some that lie between two
// of those. It looks at a span only once, where a search of each stretch could find it every time.
// The order is that of `overlapping`.
pub fn SpanSet.near(self, tier: Size, stretches: [Stretch]) -> List<Extent> {
  claim every it in result { @has(it) and it.tier == tier }
  claim every it: Extent {
    if @has(it) and it.tier == tier and it.overlaps_any(stretches) { result.has(it) }
  }

  if stretches is [only] { return @overlapping(tier, only.start, only.end) }
  var found = List<Extent>()
  for at, band in @bands {
    invariant every it: Extent {
      if @has(it)
          and it.tier == tier
          and it.overlaps_any(stretches)
          and @bands[..at].has(band_of(it)) {
        found.has(it)
      }
    }

    if band.tier == tier { found.append(@near_in(band, stretches)) }
  }

  found
}

fn SpanSet.near_in(self, band: Band, stretches: [Stretch]) -> List<Extent> {
  claim every it in result { @has(it) and band_of(it) == band }
  claim every it: Extent {
    if @has(it) and band_of(it) == band and it.overlaps_any(stretches) { result.has(it) }
  }

  var found = List<Extent>()
  searches = merge_close(stretches, band.reach)
  for at, search in searches {
    invariant every it: Extent {
      if @has(it) and band_of(it) == band and it.overlaps_any(searches[..at]) { found.has(it) }
    }

    var more = List<Extent>()
    @add_overlapping(band, search.start, search.end, edit more)
    found.append(more)
  }

  found
}

fn SpanSet.add_overlapping(self, band: Band, start: Size, end: Size, edit found: List<Extent>) {
  proved require has_no_repeats(found) and every it in found { @has(it) and band_of(it) != band }
  claim has_no_repeats(found)
  claim every it in found {
    (old found).has(it) or (@has(it) and band_of(it) == band and it.overlaps(start, end))
  }

  claim every it in old found { found.has(it) }
  claim every it: Extent {
    if @has(it) and band_of(it) == band and it.overlaps(start, end) { found.has(it) }
  }

  for entry in @entries_in(band, start - band.reach, end) {
    invariant _rest.is_valid() and not _rest.is_reversed()
    invariant every left in _rest.entries() { @is_indexed(left.key, band, start - band.reach, end) }
    invariant has_no_repeats(found)
    invariant _rest.entries().all_distinct(left => left.key)
    invariant every it in found {
      every left in _rest.entries() { left.key != key_of(it) }
    }

    invariant every it in found {
      (old found).has(it) or (@has(it) and band_of(it) == band and it.overlaps(start, end))
    }

    invariant every it in old found { found.has(it) }
    invariant every it: Extent {
      if @has(it) and band_of(it) == band and it.overlaps(start, end) {
        found.has(it) or _rest.entries().any(left => left.key == key_of(it))
      }
    }

    extent = extent_of(entry.key)
    if start < extent.end { found.push(extent) }
  }
}

// Returns the tier's spans that start at or after a position, in no particular order. With a limit,
// it leaves out some that can't be among the first `limit` in reading order.
pub fn SpanSet.starting_from(self, tier: Size, position: Size, limit: Size?) -> List<Extent> {
  claim has_no_repeats(result)
  claim every it in result { @has(it) and it.tier == tier and it.start >= position }
  claim every it: Extent {
    if @has(it) and it.tier == tier and it.start >= position { is_found_or_late(result, limit, it) }
  }

  var found = List<Extent>()
  for at, band in @bands {
    invariant every it in found { @has(it) and @bands[..at].has(band_of(it)) }
    invariant every it: Extent {
      if @has(it) and it.tier == tier and it.start >= position and @bands[..at].has(band_of(it)) {
        is_found_or_late(found, limit, it)
      }
    }

    if band.tier == tier { @add_starting_from(band, position, limit, edit found) }
  }

  found
}

fn SpanSet.add_starting_from(
  self,
  band: Band,
  position: Size,
  limit: Size?,
  edit found: List<Extent>,
) {
  proved require has_no_repeats(found) and every it in found { @has(it) and band_of(it) != band }
  claim has_no_repeats(found)
  claim every it in found {
    (old found).has(it) or (@has(it) and band_of(it) == band and it.start >= position)
  }

  claim every it: Extent {
    if is_found_or_late(old found, limit, it) { is_found_or_late(found, limit, it) }
  }

  claim every it: Extent {
    if @has(it) and band_of(it) == band and it.start >= position {
      is_found_or_late(found, limit, it)
    }
  }

  for taken, entry in @entries_in(band, position, Int.max_value()) {
    invariant _rest.is_valid() and not _rest.is_reversed()
    invariant every left in _rest.entries() {
      @is_indexed(left.key, band, position, Int.max_value())
    }

    invariant has_no_repeats(found)
    invariant _rest.entries().all_distinct(left => left.key)
    invariant every it in found {
      every left in _rest.entries() { left.key != key_of(it) }
    }

    invariant every it in found {
      (old found).has(it) or (@has(it) and band_of(it) == band and it.start >= position)
    }

    invariant every it: Extent {
      if is_found_or_late(old found, limit, it) { is_found_or_late(found, limit, it) }
    }

    invariant every it: Extent {
      if @has(it) and band_of(it) == band and it.start >= position {
        found.has(it)
          or (_rest.entries().any(left => left.key == key_of(it))
            and found.count(other => other.precedes(it)) >= taken)
      }
    }

    if limit is some(most) and taken == most { break }
    found.push(extent_of(entry.key))
  }
}

// Returns the index's entries for the band's spans that start from `low` up to `high`.
fn SpanSet.entries_in(self, band: Band, low: Int, high: Int) -> Iter<IndexKey, ()> {
  from self
  claim result.is_valid() and not result.is_reversed()
  claim result.entries().all_distinct(entry => entry.key)
  claim every entry in result.entries() { @is_indexed(entry.key, band, low, high) }
  claim every it: Extent {
    if @has(it) and band_of(it) == band and low <= it.start < high {
      result.entries().any(entry => entry.key == key_of(it))
    }
  }

  @index.iter().at_least(band.key_at(low)).less_than(band.key_at(high))
}

spec fn SpanSet.is_indexed(self, key: IndexKey, band: Band, low: Int, high: Int) -> Bool {
  @by_id.get(SpanId(key.4)) is some(span)
    and key_of(span.extent) == key
    and band_of(span.extent) == band
    and low <= key.2 < high
}
