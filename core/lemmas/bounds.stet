// Shows from each edit's outcome that it keeps the spans within the tokens, and uses no id again.

import ../layout { Layout }
import ../meaning { is_child }
import ../outcomes {
  are_cut, are_reached, ends_by, has_fresh_ids, is_added, is_joined, is_spliced, is_split,
}
import ../span_set { Extent, Place, SpanId }
import ../splice { Splice }

pub proof fn all_end_by(layout: Layout, size: Int) {
  require ends_by(layout, size)
  claim every it: Extent {
    if layout.spans.has(it) { it.end <= size }
  } by {
    span_ends_by(layout, size, it)
  }
}

proof fn span_ends_by(layout: Layout, size: Int, span: Extent) {
  decreases span.tier
  require ends_by(layout, size) and layout.spans.has(span)
  claim span.end <= size

  prove every parent: Extent {
    if layout.spans.has(parent) and is_child(layout.tiers, span, parent) { parent.end <= size }
  } by {
    span_ends_by(layout, size, parent)
  }
}

spec fn is_edit(before: Layout, after: Layout, size: Int) -> Bool {
  ends_by(before, size) and after.tiers == before.tiers and after.next_id >= before.next_id
}

pub proof fn add_is_in_bounds(
  before: Layout,
  after: Layout,
  size: Int,
  place: Place,
  label: Str,
  id: SpanId,
) {
  require is_edit(before, after, size)
  require place.end <= size and is_added(before, after.spans, place, label, id)
  claim ends_by(after, size) and has_fresh_ids(before, after)
}

pub proof fn split_is_in_bounds(
  before: Layout,
  after: Layout,
  size: Int,
  span: Extent,
  position: Int,
  second: SpanId,
) {
  require is_edit(before, after, size)
  require before.spans.has(span)
    and span.start < position < span.end
    and is_split(before, after.spans, span, position, second)
  claim ends_by(after, size) and has_fresh_ids(before, after)

  all_end_by(before, size)
  prove every wholes: List<Extent> {
    if are_reached(before, span, position, wholes)
        and are_cut(before, it => after.spans.by_id.get(it), wholes, position) {
      ends_by(after, size)
    }
  } by {
    prove every at in 0..wholes.size {
      wholes.has(wholes[at]) and before.spans.has(wholes[at]) and wholes[at].end <= size
    }

    prove every id, it in after.spans.by_id { it.extent.end <= size }
  }
}

pub proof fn join_is_in_bounds(
  before: Layout,
  after: Layout,
  size: Int,
  kept: Extent,
  other: Extent,
  label: Str,
) {
  require is_edit(before, after, size)
  require before.spans.has(kept)
    and before.spans.has(other)
    and kept.tier == other.tier
    and is_joined(before, after.spans, kept, other, label)
  claim ends_by(after, size) and has_fresh_ids(before, after)
}

pub proof fn splice_is_in_bounds(before: Layout, after: Layout, size: Int, splice: Splice) {
  require is_edit(before, after, size)
  require splice.end <= size and is_spliced(before, after.spans, splice)
  claim ends_by(after, size - (splice.end - splice.start) + splice.count)
  claim has_fresh_ids(before, after)
}
