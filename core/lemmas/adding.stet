// Follows an add's plan through its steps, to its outcome and to the span that its refusal names.
//
// A dividing tier's state is given by the parts that it has room for. Each of its spans is such a
// part, and each such part is inside one of its spans.

import ../change { Change, agree_on }
import ../layout { Layout }
import ../meaning {
  are_apart, collide, crosses, gives_way_to, is_blank, is_covered, is_disjoint, is_divider,
  is_dividing, is_held, is_inside, is_misaligned, is_orphan, is_parent_tier, is_vacant,
}
import ../outcomes { is_added, is_span, makes_way }
import ../refusals { blocks_add, must_line_up }
import ../report { Refusal, is_explanation, is_refusal_of }
import ../rules { Violation }
import ../span_set { Extent, Place, SpanId, SpanSet }
import ./sound { layout_is_sound, only_adds_blanks, vacancy_goes_up }

spec fn is_tiled(layout: Layout, change: Change, tier: Int, has_room: fn(Extent) -> Bool) -> Bool {
  is_disjoint(it => change.has(layout.spans, it), tier) and every part: Extent {
    if part.tier == tier {
      has_room(part) == is_held(it => change.has(layout.spans, it), tier, part)
    }
  }
}

// Whether a part is inside a labeled span that the tier had, or a blank one, between the edges.
spec fn fits(layout: Layout, tier: Int, edges: [Size], part: Extent) -> Bool {
  any _, was in layout.spans.by_id {
    was.extent.tier == tier
      and is_inside(part, was.extent)
      and (was.label != "" or every edge in edges { not part.start < edge < part.end })
  }
}

spec fn fits_beside(layout: Layout, place: Place, part: Extent) -> Bool {
  any _, was in layout.spans.by_id {
    was.extent.tier == place.tier
      and is_inside(part, was.extent)
      and (was.label != "" or not part.overlaps(place.start, place.end))
  }
}

pub spec fn is_cut_at(layout: Layout, change: Change, tier: Int, edges: [Size]) -> Bool {
  opaque
  is_tiled(layout, change, tier, part => fits(layout, tier, edges, part))
}

pub spec fn is_cleared(layout: Layout, change: Change, place: Place) -> Bool {
  opaque
  is_tiled(layout, change, place.tier, part => fits_beside(layout, place, part))
}

pub spec fn is_filled(layout: Layout, change: Change, tier: Int, place: Place) -> Bool {
  opaque
  is_tiled(
    layout,
    change,
    tier,
    part => fits(layout, tier, [place.start, place.end], part)
      or is_vacant(it => layout.spans.has(it), tier, place.start, place.end, part),
  )
}

// Whether all that the change does so far is to make room for a span.
pub spec fn makes_room(layout: Layout, change: Change, place: Place) -> Bool {
  change.next_id >= layout.next_id and every id in change.touched {
    Int(id) < change.next_id and makes_way(layout, id, change.written.by_id.get(id), place)
  }
}

pub spec fn differ_only_on(layout: Layout, a: Change, b: Change, tier: Int) -> Bool {
  every it: Extent {
    it.tier == tier or a.has(layout.spans, it) == b.has(layout.spans, it)
  }
}

pub proof fn other_tiers_stay(
  layout: Layout,
  earlier: Change,
  change: Change,
  tier: Int,
  place: Place,
) {
  require differ_only_on(layout, earlier, change, tier)
  claim if place.tier != tier and is_cleared(layout, earlier, place) {
    is_cleared(layout, change, place)
  }

  claim every other: Size {
    if other != tier and is_filled(layout, earlier, other, place) {
      is_filled(layout, change, other, place)
    }
  }
}

pub proof fn nothing_is_cut(layout: Layout, change: Change, tier: Size) {
  require is_dividing(layout.tiers, tier)
  require every it: Extent {
    if it.tier == tier { change.has(layout.spans, it) == layout.spans.has(it) }
  }

  claim is_cut_at(layout, change, tier, [])

  layout_is_sound(layout)
}

// A span that the plan has is blank exactly when the one that it came from was.
proof fn labels_match(layout: Layout, change: Change, place: Place, tier: Size) {
  require is_dividing(layout.tiers, tier) and makes_room(layout, change, place)
  require is_disjoint(it => change.has(layout.spans, it), tier)
  claim every it: Extent, was: Extent {
    if change.has(layout.spans, it)
        and layout.spans.has(was)
        and it.tier == tier
        and was.tier == tier
        and not are_apart(it, was) {
      change.get(layout.spans, it.id) is some(now)
        and layout.spans.by_id.get(was.id) is some(then)
        and (now.label == "") == (then.label == "")
        and (now.label == "" or it == was)
    }
  }
}

pub proof fn blank_is_cut(
  layout: Layout,
  earlier: Change,
  change: Change,
  place: Place,
  edges: [Size],
  edge: Size,
  whole: Extent,
  second: SpanId,
) {
  require gives_way_to(layout.tiers, whole.tier, place.tier) and makes_room(layout, earlier, place)
  require is_cut_at(layout, earlier, whole.tier, edges)
    and (edge == place.start or edge == place.end)
  require earlier.get(layout.spans, whole.id) is some(it)
    and it.extent == whole
    and it.label == ""
    and whole.start < edge < whole.end
  require Int(second) == earlier.next_id and change.next_id == earlier.next_id + 1
  require is_span(change.written.by_id.get(whole.id), whole.tier, whole.start, edge, "")
  require is_span(change.written.by_id.get(second), whole.tier, edge, whole.end, "")
  require every id: SpanId {
    id == whole.id or id == second or agree_on(earlier, change, id)
  }

  claim makes_room(layout, change, place) and differ_only_on(layout, earlier, change, whole.tier)
  claim is_cut_at(layout, change, whole.tier, edges + [edge])

  labels_match(layout, earlier, place, whole.tier)
  prove every it: Extent {
    change.has(layout.spans, it)
      == ((earlier.has(layout.spans, it) and it != whole)
        or it == Extent { ..whole, end: edge }
        or it == Extent { ..whole, id: second, start: edge })
  }

  prove change.has(layout.spans, Extent { ..whole, end: edge })
    and change.has(layout.spans, Extent { ..whole, id: second, start: edge })
  prove is_disjoint(it => change.has(layout.spans, it), whole.tier)
  prove every part: Extent {
    if part.tier == whole.tier {
      fits(layout, whole.tier, edges + [edge], part)
        == is_held(it => change.has(layout.spans, it), whole.tier, part)
    }
  } by {
    prove fits(layout, whole.tier, edges, part)
      == is_held(it => earlier.has(layout.spans, it), whole.tier, part)
    if part.start < edge < part.end {
      prove not is_held(it => change.has(layout.spans, it), whole.tier, part)
      prove not fits(layout, whole.tier, edges + [edge], part)
    } else {
      prove fits(layout, whole.tier, edges + [edge], part) == fits(layout, whole.tier, edges, part)
      prove is_held(it => change.has(layout.spans, it), whole.tier, part)
        == is_held(it => earlier.has(layout.spans, it), whole.tier, part)
    }
  }
}

pub proof fn no_blank_straddles(
  layout: Layout,
  change: Change,
  tier: Size,
  place: Place,
  edges: [Size],
  edge: Size,
  straddling: Extent?,
) {
  require is_dividing(layout.tiers, tier)
    and makes_room(layout, change, place)
    and is_cut_at(layout, change, tier, edges)
  require if straddling is some(span) {
    span.tier == tier
      and span.start < edge < span.end
      and change.get(layout.spans, span.id) is some(it)
      and it.extent == span
      and it.label != ""
  } else {
    every it: Extent {
      if change.has(layout.spans, it) and it.tier == tier { not it.start < edge < it.end }
    }
  }

  claim is_cut_at(layout, change, tier, edges + [edge])
}

pub proof fn blanks_are_cleared(layout: Layout, earlier: Change, change: Change, place: Place) {
  require is_dividing(layout.tiers, place.tier) and makes_room(layout, earlier, place)
  require is_cut_at(layout, earlier, place.tier, [place.start, place.end])
    and change.next_id == earlier.next_id
  require every id: SpanId {
    if earlier.get(layout.spans, id) is some(it)
        and it.label == ""
        and it.extent.tier == place.tier
        and it.extent.overlaps(place.start, place.end) {
      change.touched.has(id) and not change.written.by_id.has(id)
    } else {
      agree_on(earlier, change, id)
    }
  }

  claim makes_room(layout, change, place) and differ_only_on(layout, earlier, change, place.tier)
  claim is_cleared(layout, change, place)

  edges = [place.start, place.end]
  labels_match(layout, earlier, place, place.tier)
  prove every it: Extent {
    if change.has(layout.spans, it) { earlier.has(layout.spans, it) }
  }

  prove every it: Extent {
    if earlier.has(layout.spans, it) and it.tier == place.tier {
      fits(layout, place.tier, edges, it)
    }
  }

  prove every it: Extent {
    if earlier.has(layout.spans, it) and it.tier == place.tier {
      change.has(layout.spans, it) == fits_beside(layout, place, it)
    }
  }

  prove every part: Extent {
    if part.tier == place.tier {
      fits_beside(layout, place, part)
        == is_held(it => change.has(layout.spans, it), place.tier, part)
    }
  } by {
    prove fits(layout, place.tier, edges, part)
      == is_held(it => earlier.has(layout.spans, it), place.tier, part)
    prove if fits_beside(layout, place, part) { fits(layout, place.tier, edges, part) }
    prove every holder: Extent {
      if earlier.has(layout.spans, holder)
          and holder.tier == place.tier
          and is_inside(part, holder) {
        fits_beside(layout, place, holder) == fits_beside(layout, place, part)
      }
    }
  }
}

pub proof fn gaps_are_filled(
  layout: Layout,
  earlier: Change,
  change: Change,
  tier: Size,
  place: Place,
) {
  require is_divider(layout.tiers, tier, place.tier) and makes_room(layout, earlier, place)
  require is_cut_at(layout, earlier, tier, [place.start, place.end])
    and change.next_id >= earlier.next_id
  require only_adds_blanks(layout, earlier, change, tier, place.start, place.end)
  require every part: Extent {
    if is_vacant(it => earlier.has(layout.spans, it), tier, place.start, place.end, part) {
      is_held(it => change.has(layout.spans, it), tier, part)
    }
  }

  claim makes_room(layout, change, place) and differ_only_on(layout, earlier, change, tier)
  claim is_filled(layout, change, tier, place)

  edges = [place.start, place.end]
  prove every it: Extent {
    if earlier.has(layout.spans, it) { change.has(layout.spans, it) }
  }

  prove every it: Extent {
    if earlier.has(layout.spans, it) and it.tier == tier { fits(layout, tier, edges, it) }
  }

  prove every part: Extent {
    is_vacant(it => earlier.has(layout.spans, it), tier, place.start, place.end, part)
      == is_vacant(it => layout.spans.has(it), tier, place.start, place.end, part)
  } by {
    prove every was: Extent {
      if layout.spans.has(was) and was.tier == tier and not are_apart(was, part) {
        not is_vacant(it => earlier.has(layout.spans, it), tier, place.start, place.end, part)
      }
    } by {
      token = max(was.start, part.start)
      prove fits(layout, tier, edges, Extent { ..was, start: token, end: token + 1 })
      prove is_held(it => earlier.has(layout.spans, it), tier, Extent {
        ..was,
        start: token,
        end: token + 1,
      })
    }
  }

  prove is_disjoint(it => change.has(layout.spans, it), tier)
  prove every part: Extent {
    if part.tier == tier {
      is_held(it => change.has(layout.spans, it), tier, part)
        == (fits(layout, tier, edges, part)
          or is_vacant(it => layout.spans.has(it), tier, place.start, place.end, part))
    }
  } by {
    prove fits(layout, tier, edges, part)
      == is_held(it => earlier.has(layout.spans, it), tier, part)
  }
}

// What an add's plan holds, which is all that was `prepared` and the span itself.
spec fn plans_add(
  layout: Layout,
  prepared: Change,
  change: Change,
  place: Place,
  label: Str,
  id: SpanId,
) -> Bool {
  place.tier < layout.tiers.size
    and makes_room(layout, prepared, place)
    and (not is_dividing(layout.tiers, place.tier) or is_cleared(layout, prepared, place))
    and (every tier: Size {
      if is_divider(layout.tiers, tier, place.tier) { is_filled(layout, prepared, tier, place) }
    })
    and Int(id) == prepared.next_id
    and is_span(change.written.by_id.get(id), place.tier, place.start, place.end, label)
    and every other: SpanId { other == id or agree_on(prepared, change, other) }
}

pub proof fn add_is_judged(
  layout: Layout,
  prepared: Change,
  change: Change,
  place: Place,
  label: Str,
  id: SpanId,
) {
  require plans_add(layout, prepared, change, place, label, id)
  claim every after: SpanSet {
    if change.makes(layout.spans, after) { is_added(layout, after, place, label, id) }
  }

  claim every refusal: Refusal {
    if is_refusal_of(layout, change, refusal) { blocks_add(layout, place, refusal) }
  }

  added = Extent { id, tier: place.tier, start: place.start, end: place.end }
  add_is_placed(layout, prepared, change, place, label, added)
  prove every violation: Violation, refusal: Refusal {
    if violation.is_real(layout.tiers, layout.spans, change)
        and is_explanation(layout, violation, refusal) {
      blocks_add(layout, place, refusal)
    }
  } by {
    add_is_blocked(layout, change, place, added, violation, refusal)
  }
}

// Whether a part is inside a span that's there once the room has been made.
spec fn has_room(layout: Layout, place: Place, tier: Int, part: Extent) -> Bool {
  if is_divider(layout.tiers, tier, place.tier) {
    fits(layout, tier, [place.start, place.end], part)
      or is_vacant(it => layout.spans.has(it), tier, place.start, place.end, part)
  } else if gives_way_to(layout.tiers, tier, place.tier) {
    fits_beside(layout, place, part)
  } else {
    is_held(it => layout.spans.has(it), tier, part)
  }
}

// Whether a span that isn't blank is there as it was.
spec fn is_marked(layout: Layout, span: Extent) -> Bool {
  layout.spans.by_id.get(span.id) is some(it)
    and it.extent == span
    and not is_blank(layout.tiers, it)
}

// Whether a span is a blank one, or a piece of one, that's clear of the added span's edges.
spec fn is_piece(layout: Layout, span: Extent, added: Extent) -> Bool {
  gives_way_to(layout.tiers, span.tier, added.tier)
    and is_held(it => layout.spans.has(it), span.tier, span)
    and not crosses(span, added)
    and (span.tier != added.tier or are_apart(span, added))
}

spec fn is_blank_for_gap(layout: Layout, span: Extent, added: Extent) -> Bool {
  is_divider(layout.tiers, span.tier, added.tier)
    and is_vacant(it => layout.spans.has(it), span.tier, added.start, added.end, span)
}

// The plan's spans, with the steps that led to them left out.
spec fn is_placed(layout: Layout, change: Change, place: Place, added: Extent) -> Bool {
  added.tier == place.tier
    and added.start == place.start
    and added.end == place.end
    and place.tier < layout.tiers.size
    and change.has(layout.spans, added)
    and not layout.spans.by_id.has(added.id)
    and (every a: Extent, b: Extent {
      if change.has(layout.spans, a)
          and change.has(layout.spans, b)
          and collide(layout.tiers, a, b) {
        a == added or b == added
      }
    })
    and (every it: Extent {
      if change.has(layout.spans, it) and it != added {
        if gives_way_to(layout.tiers, it.tier, added.tier) {
          (is_marked(layout, it) and not change.touched.has(it.id))
            or is_piece(layout, it, added)
            or is_blank_for_gap(layout, it, added)
        } else {
          layout.spans.has(it) and not change.touched.has(it.id)
        }
      }
    })
    and every tier: Size, part: Extent {
      if has_room(layout, place, tier, part) {
        is_held(it => change.has(layout.spans, it) and it != added, tier, part)
      }
    }
}

proof fn add_is_placed(
  layout: Layout,
  prepared: Change,
  change: Change,
  place: Place,
  label: Str,
  added: Extent,
) {
  require plans_add(layout, prepared, change, place, label, added.id)
  require added.tier == place.tier and added.start == place.start and added.end == place.end
  claim is_placed(layout, change, place, added)

  layout_is_sound(layout)
  prove every it: Extent {
    prepared.has(layout.spans, it) == (change.has(layout.spans, it) and it != added)
  }

  prove every it: Extent {
    if not gives_way_to(layout.tiers, it.tier, place.tier) {
      prepared.has(layout.spans, it) == layout.spans.has(it)
    }
  }

  prove every tier: Size {
    if gives_way_to(layout.tiers, tier, place.tier) {
      is_disjoint(it => prepared.has(layout.spans, it), tier)
    }
  }

  prove every tier: Size, part: Extent {
    has_room(layout, place, tier, part) == is_held(it => prepared.has(layout.spans, it), tier, part)
  } by {
    prove has_room(layout, place, tier, Extent { ..part, tier })
      == is_held(it => prepared.has(layout.spans, it), tier, Extent { ..part, tier })
  }

  prove every it: Extent {
    if prepared.has(layout.spans, it) and gives_way_to(layout.tiers, it.tier, added.tier) {
      (is_marked(layout, it) and not prepared.touched.has(it.id))
        or is_piece(layout, it, added)
        or is_blank_for_gap(layout, it, added)
    }
  } by {
    prove has_room(layout, place, it.tier, it)
    trace_span(layout, prepared, place, added, it)
  }
}

proof fn trace_span(layout: Layout, prepared: Change, place: Place, added: Extent, span: Extent) {
  require makes_room(layout, prepared, place)
    and added.tier == place.tier
    and added.start == place.start
    and added.end == place.end
  require gives_way_to(layout.tiers, span.tier, place.tier)
    and is_disjoint(it => prepared.has(layout.spans, it), span.tier)
  require prepared.has(layout.spans, span) and has_room(layout, place, span.tier, span)
  claim (is_marked(layout, span) and not prepared.touched.has(span.id))
    or is_piece(layout, span, added)
    or is_blank_for_gap(layout, span, added)

  labels_match(layout, prepared, place, span.tier)
  prove every _, was in layout.spans.by_id {
    if was.extent.tier == span.tier and is_inside(span, was.extent) and was.label != "" {
      is_marked(layout, span) and not prepared.touched.has(span.id)
    }
  }
}

spec fn is_stuck(layout: Layout, span: Extent, added: Extent) -> Bool {
  is_marked(layout, span) and must_line_up(layout, span, added)
}

// A child that isn't stuck has a parent after the add, and doesn't straddle its edges if it divides
// it.
proof fn child_is_held(
  layout: Layout,
  change: Change,
  place: Place,
  added: Extent,
  child: Extent,
  above: Size,
) {
  require is_placed(layout, change, place, added)
  require change.has(layout.spans, child)
    and child != added
    and is_parent_tier(layout.tiers, above, child.tier)
  require not is_stuck(layout, child, added)
  claim has_room(layout, place, above, child) or (above == added.tier and is_inside(child, added))
  claim if is_divider(layout.tiers, child.tier, added.tier) { not crosses(child, added) }

  if is_blank_for_gap(layout, child, added) {
    prove every parent: Extent {
      if layout.spans.has(parent) and parent.tier == above { are_apart(parent, child) }
    } by {
      vacancy_goes_up(layout, child.tier, child, parent)
    }
  } else {
    prove is_held(it => layout.spans.has(it), child.tier, child)
    prove is_held(it => layout.spans.has(it), above, child)
  }
}

proof fn child_is_aligned(
  layout: Layout,
  change: Change,
  place: Place,
  added: Extent,
  child: Extent,
  parent: Extent,
) {
  require is_placed(layout, change, place, added)
  require change.has(layout.spans, child) and change.has(layout.spans, parent) and child != added
  require is_misaligned(layout.tiers, child, parent)
  claim is_stuck(layout, child, added)

  if not is_stuck(layout, child, added) {
    child_is_held(layout, change, place, added, child, parent.tier)
    if layout.spans.has(parent) {
      if is_blank_for_gap(layout, child, added) {
        vacancy_goes_up(layout, child.tier, child, parent)
      } else {
        prove is_held(it => layout.spans.has(it), child.tier, child)
        layout_is_sound(layout)
      }

      prove false
    }

    prove is_held(it => change.has(layout.spans, it) and it != added, parent.tier, child)
  }
}

proof fn token_is_covered(
  layout: Layout,
  change: Change,
  place: Place,
  added: Extent,
  parent: Extent,
  tier: Size,
  token: Int,
) {
  require is_placed(layout, change, place, added)
  require change.has(layout.spans, parent) and parent.start <= token < parent.end
  require is_dividing(layout.tiers, tier) and is_parent_tier(layout.tiers, parent.tier, tier)
  claim is_covered(it => change.has(layout.spans, it), tier, token)

  part = Extent { ..parent, start: token, end: token + 1 }
  if is_covered(it => layout.spans.has(it), tier, token) {
    prove has_room(layout, place, tier, part) or (tier == added.tier and is_inside(part, added))
  } else {
    prove not is_covered(it => layout.spans.has(it), parent.tier, token)

    prove is_divider(layout.tiers, tier, added.tier) and is_inside(part, added)
  }
}

proof fn add_is_blocked(
  layout: Layout,
  change: Change,
  place: Place,
  added: Extent,
  violation: Violation,
  refusal: Refusal,
) {
  require is_placed(layout, change, place, added)
  require violation.is_real(layout.tiers, layout.spans, change)
    and is_explanation(layout, violation, refusal)
  claim blocks_add(layout, place, refusal)

  match violation {
    :overlap(changed, hit) => {
      // The blank spans have given way, so the one that's hit is labeled, and was there before.
      prove changed == added and is_marked(layout, hit)
    }
    :orphan(child) => if child == added {
      prove every it: Extent {
        if layout.spans.has(it) and it.tier < added.tier {
          has_room(layout, place, it.tier, it)
            and is_held(now => change.has(layout.spans, now), it.tier, it)
        }
      }

      prove is_orphan(it => layout.spans.has(it), layout.tiers, added)
    } else if layout.tiers[child.tier].parent is some(above) {
      if not is_stuck(layout, child, added) {
        child_is_held(layout, change, place, added, child, above)
      }

      prove is_stuck(layout, child, added)
    }
    :crossing(child, parent) => if child == added {
      prove layout.spans.has(parent)
    } else {
      child_is_aligned(layout, change, place, added, child, parent)
    }
    :gap(parent, token) => {
      prove every tier: Size {
        if is_dividing(layout.tiers, tier) and is_parent_tier(layout.tiers, parent.tier, tier) {
          is_covered(it => change.has(layout.spans, it), tier, token)
        }
      } by {
        token_is_covered(layout, change, place, added, parent, tier, token)
      }
    }
  }
}
