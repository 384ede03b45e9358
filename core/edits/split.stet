// Plans the split of a span.

import ../change { Change }
import ../layout { Layout }
import ../lemmas/splitting { split_keeps_rules }
import ../meaning { is_inside }
import ../outcomes { are_cut, is_reached, is_split }
import ../outline { Outline }
import ../span_set { Extent, SpanId, SpanSet, has_no_repeats }

// Cuts a span, its children that straddle the position, their children that do, and so on. Returns
// the id of the span's second part.
pub fn plan_split(layout: Layout, span: Extent, position: Size, edit change: Change) -> SpanId {
  require change.touched.is_empty() and change.next_id == layout.next_id
  proved require layout.spans.has(span) and span.start < position < span.end
  claim layout.accepts(change)
  claim every after: SpanSet {
    if change.makes(layout.spans, after) { is_split(layout, after, span, position, result) }
  }

  wholes = [span] + straddling_descendants(layout, span, position)
  second_ids = cut_all(layout, wholes, position, edit change)
  proof split_keeps_rules(layout, change, span, position, wholes)

  second_ids[0]
}

// Returns the ids of the second parts.
fn cut_all(layout: Layout, wholes: [Extent], position: Size, edit change: Change) -> List<SpanId> {
  proved require change.touched.is_empty() and change.next_id == layout.next_id
  proved require every it in wholes { layout.spans.has(it) and it.start < position < it.end }
  proved require has_no_repeats(wholes)
  claim every at, id in result { Int(id) == layout.next_id + at }
  claim change.next_id == layout.next_id + wholes.size
  claim are_cut(layout, it => change.get(layout.spans, it), wholes, position)

  var second_ids = List<SpanId>()
  for at, whole in wholes {
    invariant second_ids.size == at and change.next_id == layout.next_id + at
    invariant are_cut(layout, it => change.get(layout.spans, it), wholes[..at], position)

    second_ids.push(change.cut(whole, layout.spans.by_id[whole.id].label, position))
  }

  second_ids
}

fn straddling_descendants(layout: Layout, span: Extent, position: Size) -> List<Extent> {
  claim has_no_repeats(result) and every it in result { it.tier > span.tier }
  claim every it: Extent {
    result.has(it) == is_reached(layout, span, position, result, it)
  }

  var found = List<Extent>()
  for index, tier in layout.tiers {
    invariant has_no_repeats(found) and every it in found { it.tier > span.tier }

    // A parent comes before its children, so the earlier tiers are complete.
    invariant every it: Extent {
      found.has(it) == (it.tier < index and is_reached(layout, span, position, found, it))
    }

    parent = tier.parent else continue
    var parents = found.filter(it => it.tier == parent)
    if span.tier == parent { parents.push(span) }
    spec all_parents = parents
    outline = Outline(parents)
    straddling = layout.spans.overlapping(index, position, position)
    children = straddling.filter(it => outline.contains(it))
    prove has_no_repeats(children)
      and every it in children { layout.spans.has(it) and it.tier == index }
    prove every it in found { layout.spans.has(it) and it.tier < index }
    prove every it: Extent {
      outline.spans.any(outer => is_inside(it, outer))
        == all_parents.any(outer => is_inside(it, outer))
    }

    prove every it: Extent {
      children.has(it) == (it.tier == index and is_reached(layout, span, position, found, it))
    }

    found.append(children)
  }

  found
}
