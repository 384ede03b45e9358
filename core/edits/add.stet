// Plans the adding of a span.

import ../change { Change, agree_on }
import ../layout { Layout }
import ../lemmas/adding {
  add_is_judged, blank_is_cut, blanks_are_cleared, differ_only_on, gaps_are_filled, is_cleared,
  is_cut_at, is_filled, makes_room, no_blank_straddles, nothing_is_cut, other_tiers_stay,
}
import ../meaning { gives_way_to, is_dividing }
import ../outcomes { is_added }
import ../refusals { blocks_add }
import ../report { Refusal, is_refusal_of }
import ../span_set { Extent, Place, SpanId, SpanSet }
import ../tier { dividers }
import ./fill { fill_gaps }

// Cuts and clears the blank spans that are in the way, gives each dividing tier below blank spans
// where it has none, and then makes the span. Returns its id.
pub fn plan_add(layout: Layout, place: Place, label: Str, edit change: Change) -> SpanId {
  proved require change.touched.is_empty() and change.next_id == layout.next_id
  proved require place.tier < layout.tiers.size
  claim every after: SpanSet {
    if change.makes(layout.spans, after) { is_added(layout, after, place, label, result) }
  }

  claim every refusal: Refusal {
    if is_refusal_of(layout, change, refusal) { blocks_add(layout, place, refusal) }
  }

  if layout.tiers[place.tier].rule.is_dividing() {
    cut_blanks(layout, place.tier, place, edit change)
    clear_blanks(layout, place, edit change)
  }

  below = dividers(layout.tiers, place.tier)
  for at, divider in below {
    invariant makes_room(layout, change, place)
    invariant if is_dividing(layout.tiers, place.tier) { is_cleared(layout, change, place) }
    invariant every it in below[..at] { is_filled(layout, change, it, place) }
    invariant every it: Extent {
      if below[at..].has(it.tier) { change.has(layout.spans, it) == layout.spans.has(it) }
    }

    spec untouched = change
    cut_blanks(layout, divider, place, edit change)
    spec cut = change
    fill_gaps(layout, divider, place.start, place.end, edit change)
    proof gaps_are_filled(layout, cut, change, divider, place)
    proof other_tiers_stay(layout, untouched, change, divider, place)
  }

  spec prepared = change
  id = change.create(place.tier, place.start, place.end, label)
  proof add_is_judged(layout, prepared, change, place, label, id)
  id
}

// Cuts a tier's blank spans at both edges of a place.
fn cut_blanks(layout: Layout, tier: Size, place: Place, edit change: Change) {
  proved require gives_way_to(layout.tiers, tier, place.tier) and makes_room(layout, change, place)
  proved require every it: Extent {
    if it.tier == tier { change.has(layout.spans, it) == layout.spans.has(it) }
  }

  claim makes_room(layout, change, place) and differ_only_on(layout, old change, change, tier)
  claim is_cut_at(layout, change, tier, [place.start, place.end])

  proof nothing_is_cut(layout, change, tier)
  edges = [place.start, place.end]
  for at, edge in edges {
    invariant makes_room(layout, change, place) and differ_only_on(layout, old change, change, tier)
    invariant is_cut_at(layout, change, tier, edges[..at])

    // A dividing tier doesn't overlap itself, so only one span can straddle the edge.
    spec earlier = change
    straddling = change.overlapping(layout.spans, tier, edge, edge).first()
    if straddling is some(extent)
        and layout.tiers[tier].is_blank(change.label(layout.spans, extent.id)) {
      second = change.cut(extent, "", edge)
      proof blank_is_cut(layout, earlier, change, place, edges[..at], edge, extent, second)
    } else {
      proof no_blank_straddles(layout, change, tier, place, edges[..at], edge, straddling)
    }
  }
}

fn clear_blanks(layout: Layout, place: Place, edit change: Change) {
  proved require is_dividing(layout.tiers, place.tier) and makes_room(layout, change, place)
  proved require is_cut_at(layout, change, place.tier, [place.start, place.end])
  claim makes_room(layout, change, place) and differ_only_on(layout, old change, change, place.tier)
  claim is_cleared(layout, change, place)

  extents = change.overlapping(layout.spans, place.tier, place.start, place.end)
  for at, extent in extents {
    invariant every id: SpanId {
      if (old change).get(layout.spans, id) is some(it)
          and it.label == ""
          and extents[..at].has(it.extent) {
        change.touched.has(id) and not change.written.by_id.has(id)
      } else {
        agree_on(old change, change, id)
      }
    }

    if layout.tiers[place.tier].is_blank(change.label(layout.spans, extent.id)) {
      change.remove(extent.id)
    }
  }

  proof blanks_are_cleared(layout, old change, change, place)
}
