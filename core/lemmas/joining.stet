// Takes a join from its plan to its outcome, and to the span that its refusal names.

import ../change { Change }
import ../layout { Layout }
import ../meaning {
  are_apart, collide, is_covered, is_divider, is_dividing, is_held, is_orphan, is_parent_tier,
  is_vacant,
}
import ../outcomes { is_joined, is_new_blank, is_span }
import ../refusals { blocks_join }
import ../report { Refusal, is_explanation, is_refusal_of }
import ../rules { Violation }
import ../span_set { Extent, SpanSet }
import ./sound { layout_is_sound, only_adds_blanks, vacancy_goes_up }

// What a join's plan holds once it has filled the tiers that are `done`.
pub spec fn plans_join(
  layout: Layout,
  change: Change,
  kept: Extent,
  other: Extent,
  label: Str,
  done: [Size],
) -> Bool {
  (start, end) = (min(kept.end, other.end), max(kept.start, other.start))
  layout.spans.has(kept)
    and layout.spans.has(other)
    and kept.tier == other.tier
    and kept != other
    and is_span(
      change.written.by_id.get(kept.id),
      kept.tier,
      min(kept.start, other.start),
      max(kept.end, other.end),
      label,
    )
    and change.touched.has(other.id)
    and not change.written.by_id.has(other.id)
    and (every id in change.touched {
      id == kept.id
        or id == other.id
        or (change.written.by_id.get(id) is some(span)
          and is_new_blank(layout, span, kept.tier)
          and done.has(span.extent.tier)
          and is_vacant(it => layout.spans.has(it), span.extent.tier, start, end, span.extent))
    })
    and (every a: Extent, b: Extent {
      if change.written.has(a) and change.written.has(b) { not collide(layout.tiers, a, b) }
    })
    and every part: Extent, tier: Size {
      if done.has(tier) and is_vacant(it => layout.spans.has(it), tier, start, end, part) {
        is_held(it => change.written.has(it), tier, part)
      }
    }
}

pub proof fn join_goes_on(
  layout: Layout,
  earlier: Change,
  change: Change,
  kept: Extent,
  other: Extent,
  label: Str,
  done: [Size],
  tier: Size,
) {
  spec start = min(kept.end, other.end)
  spec end = max(kept.start, other.start)

  require plans_join(layout, earlier, kept, other, label, done)
    and earlier.next_id >= layout.next_id
  require is_divider(layout.tiers, tier, kept.tier) and not done.has(tier)
  require only_adds_blanks(layout, earlier, change, tier, start, end)
  require every part: Extent {
    if is_vacant(it => earlier.has(layout.spans, it), tier, start, end, part) {
      is_held(it => change.has(layout.spans, it), tier, part)
    }
  }

  claim plans_join(layout, change, kept, other, label, done + [tier])

  prove every it: Extent {
    if it.tier == tier { earlier.has(layout.spans, it) == layout.spans.has(it) }
  }

  prove every part: Extent {
    is_vacant(it => earlier.has(layout.spans, it), tier, start, end, part)
      == is_vacant(it => layout.spans.has(it), tier, start, end, part)
  }

  prove every it: Extent {
    if earlier.written.has(it) { change.written.has(it) }
  }
}

pub proof fn join_is_judged(
  layout: Layout,
  change: Change,
  kept: Extent,
  other: Extent,
  label: Str,
  done: [Size],
) {
  require plans_join(layout, change, kept, other, label, done)
  require every tier: Size { done.has(tier) == is_divider(layout.tiers, tier, kept.tier) }
  claim every after: SpanSet {
    if change.makes(layout.spans, after) { is_joined(layout, after, kept, other, label) }
  }

  claim every refusal: Refusal {
    if is_refusal_of(layout, change, refusal) { blocks_join(layout, kept, other, refusal) }
  }

  prove every violation: Violation, refusal: Refusal {
    if violation.is_real(layout.tiers, layout.spans, change)
        and is_explanation(layout, violation, refusal) {
      blocks_join(layout, kept, other, refusal)
    }
  } by {
    join_is_blocked(layout, change, kept, other, label, done, violation, refusal)
  }
}

proof fn join_is_blocked(
  layout: Layout,
  change: Change,
  kept: Extent,
  other: Extent,
  label: Str,
  done: [Size],
  violation: Violation,
  refusal: Refusal,
) {
  require plans_join(layout, change, kept, other, label, done)
  require every tier: Size { done.has(tier) == is_divider(layout.tiers, tier, kept.tier) }
  require violation.is_real(layout.tiers, layout.spans, change)
    and is_explanation(layout, violation, refusal)
  claim blocks_join(layout, kept, other, refusal)

  joined = Extent { ..kept, start: min(kept.start, other.start), end: max(kept.end, other.end) }
  (start, end) = (min(kept.end, other.end), max(kept.start, other.start))
  layout_is_sound(layout)
  prove change.has(layout.spans, joined)
  prove every it: Extent {
    if layout.spans.has(it) { change.has(layout.spans, it) or it == kept or it == other }
  }

  prove every it: Extent {
    if change.has(layout.spans, it) {
      it == joined
        or (layout.spans.has(it) and not change.touched.has(it.id))
        or (is_divider(layout.tiers, it.tier, kept.tier)
          and is_vacant(was => layout.spans.has(was), it.tier, start, end, it))
    }
  }

  // A blank span that's new is inside the joined one, or inside a new one on the tier above.
  prove every child: Extent {
    if change.has(layout.spans, child) and child != joined {
      not is_orphan(it => change.has(layout.spans, it), layout.tiers, child)
    }
  } by {
    if not layout.spans.has(child)
        and layout.tiers[child.tier].parent is some(above)
        and above != kept.tier {
      prove every parent: Extent {
        if layout.spans.has(parent) and parent.tier == above { are_apart(parent, child) }
      } by {
        vacancy_goes_up(layout, child.tier, child, parent)
      }

      prove is_vacant(it => layout.spans.has(it), above, start, end, child)
    }
  }

  prove every a: Extent, b: Extent {
    if change.has(layout.spans, a) and change.has(layout.spans, b) and collide(layout.tiers, a, b) {
      a == joined or b == joined
    }
  }

  match violation {
    :overlap(changed, hit) => { prove changed == joined and layout.spans.has(hit) }
    :orphan(child) => {
      prove child == joined
      prove is_orphan(it => layout.spans.has(it), layout.tiers, joined)
      prove not layout.spans.has(joined)
      prove not is_orphan(it => layout.spans.has(it), layout.tiers, kept)
    }
    :crossing(child, parent) => {
      if not layout.spans.has(child) and child != joined and layout.spans.has(parent) {
        vacancy_goes_up(layout, child.tier, child, parent)
      }

      prove child == joined
      prove layout.spans.has(parent) and not layout.spans.has(joined)
    }
    :gap(parent, token) => {
      part = Extent { ..parent, start: token, end: token + 1 }
      prove every tier: Size {
        if is_dividing(layout.tiers, tier) and is_parent_tier(layout.tiers, parent.tier, tier) {
          is_covered(it => change.has(layout.spans, it), tier, token)
        }
      } by {
        if not is_covered(it => layout.spans.has(it), tier, token) {
          prove is_divider(layout.tiers, tier, kept.tier)
          prove is_vacant(it => layout.spans.has(it), tier, start, end, part)
          prove is_held(it => change.written.has(it), tier, part)
        }
      }

      prove false
    }
  }
}
