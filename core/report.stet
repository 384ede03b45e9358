// What a user is told: spans with their tiers' names and their labels, and why an edit was refused.

import json { Json }
import ./change { Change }
import ./layout { Layout }
import ./meaning { are_apart, is_blank, is_inside, is_parent_tier }
import ./outcomes { is_emptied }
import ./queries
import ./rules { Violation }
import ./span_set { Extent, SpanId, has_no_repeats }
import ./splice { Splice }

// A copy of a span, which later edits don't change. It covers the tokens from `start` up to but not
// including `end`.
pub data Span { id: SpanId, tier: Text, start: Int, end: Int, label: Text }

// Without this line, a caller's record couldn't tell whether to write the fields or the text.
pub Span is Json

pub Span is Shown {
  fn text(self) -> Text { "{@tier} \"{@label}\" at {@start}..{@end}" }
}

// Why a span is in the way of an edit.
pub type Obstacle =
  | overlap   // Another span of its tier would overlap it.
  | parent    // A child would stick out of it.
  | child     // It would stick out of a parent, or have none.
  | gap       // A tier that divides it would leave a gap.
  | collapse  // It would be left with no tokens.

pub type Refusal =
  | blocked(Obstacle, Span)  // The span is in the way, and is shown as it still is.
  | no_parent(tier: Text)    // The new span doesn't even overlap a span of this, its parent tier.
  | bad_range(start: Int, end: Int)
  | bad_position(Int)
  | no_boundary(position: Int)
  | bad_cut(span: Span, position: Int)   // The position isn't between two of the span's tokens.
  | bad_join(first: Span, second: Span)  // They're the same span, or on different tiers.
  | unknown_span(SpanId)
  | unknown_tier(Text)
  | tier_exists(Text)

pub Refusal is Shown {
  fn text(self) -> Text {
    match self {
      :blocked(:overlap, span) => "{span} is in the way: it would be overlapped"
      :blocked(:parent, span) => "{span} is in the way: a child would stick out of it"
      :blocked(:child, span) => "{span} is in the way: it would stick out of a parent, or have none"
      :blocked(:gap, span) => "{span} is in the way: a tier that divides it would leave a gap"
      :blocked(:collapse, span) => "{span} is in the way: it would be left with no tokens"
      :no_parent(name) => "there's no span of \"{name}\" there to be the parent"
      :bad_range(start, end) => "{start}..{end} isn't a range of one or more of the tokens"
      :bad_position(position) => "{position} is outside the sequence"
      :no_boundary(position) => "no span starts or ends at {position}"
      :bad_cut(span, position) => "{span} can't be split at {position}, which isn't inside it"
      :bad_join(first, second) => "{first} and {second} aren't two spans of one tier"
      :unknown_span(id) => "there's no span with the id {Int(id)}"
      :unknown_tier(name) => "there's no tier named \"{name}\""
      :tier_exists(name) => "there's already a tier named \"{name}\""
    }
  }
}

// Whether a user's copy of a span is true to the layout.
pub spec fn is_shown(layout: Layout, span: Span) -> Bool {
  layout.spans.by_id.get(span.id) is some(it)
    and it.extent.tier < layout.tiers.size
    and span.tier == layout.tiers[it.extent.tier].name
    and span.start == it.extent.start
    and span.end == it.extent.end
    and span.label == it.label
}

pub fn describe(layout: Layout, id: SpanId) -> Span {
  claim result.id == id and is_shown(layout, result)

  span = layout.spans.by_id.get(id) else panic("only a span that exists is described")
  extent = span.extent
  tier = layout.tiers[extent.tier].name
  Span { id, tier, start: extent.start, end: extent.end, label: span.label }
}

// Whether a list has just the spans that match, once each, by start, then end, then age.
pub spec fn is_answer(layout: Layout, found: [Span], matches: fn(Span) -> Bool) -> Bool {
  is_in_order(found) and every it: Span { found.has(it) == (is_shown(layout, it) and matches(it)) }
}

// The same, except that it stops at the limit, if there is one.
pub spec fn is_answer_up_to(
  layout: Layout,
  found: [Span],
  limit: Size?,
  matches: fn(Span) -> Bool,
) -> Bool {
  is_in_order(found)
    and (every it in found { is_shown(layout, it) and matches(it) })
    and found.size <= (limit else found.size)
    and every it: Span {
      if is_shown(layout, it) and matches(it) {
        found.has(it) or (limit == found.size and every other in found { comes_before(other, it) })
      }
    }
}

spec fn is_in_order(spans: [Span]) -> Bool {
  opaque
  every j in 0..spans.size {
    every i in 0..j { comes_before(spans[i], spans[j]) }
  }
}

spec fn comes_before(a: Span, b: Span) -> Bool {
  if a.start != b.start {
    a.start < b.start
  } else if a.end != b.end {
    a.end < b.end
  } else {
    Int(a.id) < Int(b.id)
  }
}

// Returns the spans in reading order.
pub fn describe_all(layout: Layout, take extents: List<Extent>) -> List<Span> {
  proved require has_no_repeats(extents) and every it in extents { layout.spans.has(it) }
  claim is_in_order(result) and result.size == (old extents).size
  claim every it in result {
    is_shown(layout, it)
      and layout.spans.by_id.get(it.id) is some(span)
      and (old extents).has(span.extent)
  }

  claim every it: Span {
    if is_shown(layout, it)
        and layout.spans.by_id.get(it.id) is some(span)
        and (old extents).has(span.extent) {
      result.has(it)
    }
  }

  span_set.sort_extents(edit extents)
  extents.map(extent => describe(layout, extent.id))
}

// Whether a token edit would leave a span that isn't blank with no tokens.
pub spec fn is_lost(layout: Layout, splice: Splice, span: Span) -> Bool {
  is_shown(layout, span)
    and layout.spans.by_id.get(span.id) is some(it)
    and is_emptied(splice, it.extent)
    and not is_blank(layout.tiers, it)
}

// Whether a list has just the spans that are lost, once each, by tier, start, end and age.
pub spec fn are_lost(layout: Layout, splice: Splice, found: [Span]) -> Bool {
  is_in_tier_order(layout, found)
    and every it: Span { found.has(it) == is_lost(layout, splice, it) }
}

pub spec fn is_first_lost(layout: Layout, splice: Splice, span: Span) -> Bool {
  is_lost(layout, splice, span) and every it: Span {
    if is_lost(layout, splice, it) { it == span or is_listed_before(layout, span, it) }
  }
}

spec fn is_in_tier_order(layout: Layout, spans: [Span]) -> Bool {
  every j in 0..spans.size {
    every i in 0..j { is_listed_before(layout, spans[i], spans[j]) }
  }
}

spec fn is_listed_before(layout: Layout, a: Span, b: Span) -> Bool {
  tier_of(layout, a) < tier_of(layout, b)
    or (tier_of(layout, a) == tier_of(layout, b) and comes_before(a, b))
}

spec fn tier_of(layout: Layout, span: Span) -> Int {
  layout.spans.by_id.get(span.id)?.extent.tier else 0
}

// Returns the spans that a splice would leave with no tokens, apart from blank ones, by tier and
// then in reading order.
pub fn describe_emptied(layout: Layout, splice: Splice) -> List<Span> {
  claim are_lost(layout, splice, result)

  var found = List<Span>()
  for index, tier in layout.tiers {
    invariant is_in_tier_order(layout, found)
    invariant every it: Span {
      found.has(it) == (is_lost(layout, splice, it) and tier_of(layout, it) < index)
    }

    spans = describe_all(layout, splice.emptied(layout.spans, index))
    found.append(spans.filter(it => not tier.is_blank(it.label)))
  }

  found
}

// Picks the span to blame for a violation, among those that were there before the edit.
pub fn explain(layout: Layout, violation: Violation) -> Refusal {
  claim is_explanation(layout, violation, result)

  match violation {
    :overlap(_, other) => :blocked(:overlap, describe(layout, other.id))
    :orphan(child) => explain_orphan(layout, child)
    :crossing(child, _) if is_unchanged(layout, child) =>
      :blocked(:child, describe(layout, child.id))
    :crossing(_, parent) => :blocked(:parent, describe(layout, parent.id))
    :gap(parent, _) => :blocked(:gap, describe(layout, parent.id))
  }
}

fn explain_orphan(layout: Layout, child: Extent) -> Refusal {
  if is_unchanged(layout, child) { return :blocked(:child, describe(layout, child.id)) }

  // The child is what changed, so blame the parent that it had, or else one that it runs into.
  parent_tier = layout.tiers[child.tier].parent else panic("only a child tier has orphans")
  parents = match layout.spans.by_id.get(child.id)?.extent {
    some(extent) => queries.containing(layout.spans, parent_tier, extent)
    none => queries.overlapping(layout.spans, parent_tier, child)
  }

  match parents.min_by(it => it.start) {
    some(parent) => :blocked(:parent, describe(layout, parent.id))
    none => :no_parent(layout.tiers[parent_tier].name)
  }
}

fn is_unchanged(layout: Layout, extent: Extent) -> Bool {
  layout.spans.by_id.get(extent.id)?.extent == extent
}

// Whether a refusal explains a rule that the change really would break.
pub spec fn is_refusal_of(layout: Layout, change: Change, refusal: Refusal) -> Bool {
  opaque
  any violation: Violation {
    violation.is_real(layout.tiers, layout.spans, change)
      and is_explanation(layout, violation, refusal)
  }
}

// This only passes on what `explain` chose. core/refusals.stet says whether it chose well.
pub spec fn is_explanation(layout: Layout, violation: Violation, refusal: Refusal) -> Bool {
  match violation {
    :overlap(_, other) => blames(layout, refusal, :overlap, other.id)
    :orphan(child) | :crossing(child, _) if layout.spans.has(child) =>
      blames(layout, refusal, :child, child.id)
    :orphan(child) => blames_near_parent(layout, refusal, child)
    :crossing(_, parent) => blames(layout, refusal, :parent, parent.id)
    :gap(parent, _) => blames(layout, refusal, :gap, parent.id)
  }
}

spec fn blames(layout: Layout, refusal: Refusal, obstacle: Obstacle, id: SpanId) -> Bool {
  refusal is :blocked(reason, span)
    and reason == obstacle
    and span.id == id
    and is_shown(layout, span)
}

spec fn blames_near_parent(layout: Layout, refusal: Refusal, child: Extent) -> Bool {
  match refusal {
    :blocked(:parent, span) => is_shown(layout, span)
      and layout.spans.by_id.get(span.id) is some(parent)
      and is_near_parent(layout, parent.extent, child)
    :no_parent(name) => child.tier < layout.tiers.size
      and layout.tiers[child.tier].rule.parent() == name
      and every it: Extent { not is_near_parent(layout, it, child) }
    else => false
  }
}

spec fn is_near_parent(layout: Layout, parent: Extent, child: Extent) -> Bool {
  layout.spans.has(parent)
    and is_parent_tier(layout.tiers, parent.tier, child.tier)
    and match layout.spans.by_id.get(child.id) {
      some(was) => was.extent != parent and is_inside(was.extent, parent)
      none => not are_apart(child, parent)
    }
}
