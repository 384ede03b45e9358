// What the tiers' rules mean, for the claims. Nothing here is compiled, and it calls
// none of the code that it judges. `has` says which spans there are.

import ./span_set { Extent, Labeled }
import ./tier { Tier }

pub spec fn obeys_all(has: fn(Extent) -> Bool, tiers: [Tier]) -> Bool {
  every index, tier in tiers { obeys(has, index, tier) }
}

pub spec fn obeys(has: fn(Extent) -> Bool, index: Int, tier: Tier) -> Bool {
  match tier.rule {
    :overlapping => true
    :disjoint => is_disjoint(has, index)
    :overlapping_within(_) => tier.parent is some(parent) and lies_within(has, index, parent)
    :within(_) =>
      tier.parent is some(parent) and lies_within(has, index, parent) and is_disjoint(has, index)
    :divides(_) => tier.parent is some(parent)
      and lies_within(has, index, parent)
      and is_disjoint(has, index)
      and is_aligned(has, index, parent)
      and covers(has, index, parent)
  }
}

pub spec fn is_disjoint(has: fn(Extent) -> Bool, tier: Int) -> Bool {
  every a: Extent, b: Extent {
    if has(a) and has(b) and a.tier == tier and b.tier == tier and a != b { are_apart(a, b) }
  }
}

pub spec fn lies_within(has: fn(Extent) -> Bool, tier: Int, parent_tier: Int) -> Bool {
  every child: Extent {
    if has(child) and child.tier == tier { is_held(has, parent_tier, child) }
  }
}

// No child straddles an edge of a parent.
pub spec fn is_aligned(has: fn(Extent) -> Bool, tier: Int, parent_tier: Int) -> Bool {
  every child: Extent, parent: Extent {
    if has(child) and has(parent) and child.tier == tier and parent.tier == parent_tier {
      not crosses(child, parent)
    }
  }
}

// Every token that the parent tier covers, the tier covers too.
pub spec fn covers(has: fn(Extent) -> Bool, tier: Int, parent_tier: Int) -> Bool {
  every token: Size {
    if is_covered(has, parent_tier, token) { is_covered(has, tier, token) }
  }
}

pub spec fn is_held(has: fn(Extent) -> Bool, parent_tier: Int, child: Extent) -> Bool {
  any parent: Extent {
    has(parent) and parent.tier == parent_tier and is_inside(child, parent)
  }
}

pub spec fn is_covered(has: fn(Extent) -> Bool, tier: Int, token: Int) -> Bool {
  any span: Extent {
    has(span) and span.tier == tier and span.start <= token < span.end
  }
}

pub spec fn are_apart(a: Extent, b: Extent) -> Bool { a.end <= b.start or b.end <= a.start }

pub spec fn is_inside(inner: Extent, outer: Extent) -> Bool {
  outer.start <= inner.start and inner.end <= outer.end
}

pub spec fn crosses(child: Extent, parent: Extent) -> Bool {
  not are_apart(child, parent) and not is_inside(child, parent)
}

pub spec fn is_parent_tier(tiers: [Tier], parent: Int, child: Int) -> Bool {
  0 <= child < tiers.size and tiers[child].parent is some(index) and index == parent
}

pub spec fn is_dividing(tiers: [Tier], tier: Int) -> Bool {
  0 <= tier < tiers.size and tiers[tier].rule is :divides(_)
}

pub spec fn is_exclusive(tiers: [Tier], tier: Int) -> Bool {
  0 <= tier < tiers.size and tiers[tier].rule is :disjoint | :within(_) | :divides(_)
}

pub spec fn is_child(tiers: [Tier], child: Extent, parent: Extent) -> Bool {
  is_parent_tier(tiers, parent.tier, child.tier) and is_inside(child, parent)
}

// These four are the ways in which particular spans can break a rule.
pub spec fn collide(tiers: [Tier], a: Extent, b: Extent) -> Bool {
  a != b and a.tier == b.tier and is_exclusive(tiers, a.tier) and not are_apart(a, b)
}

pub spec fn is_orphan(has: fn(Extent) -> Bool, tiers: [Tier], child: Extent) -> Bool {
  child.tier < tiers.size
    and tiers[child.tier].parent is some(parent)
    and not is_held(has, parent, child)
}

pub spec fn is_misaligned(tiers: [Tier], child: Extent, parent: Extent) -> Bool {
  is_dividing(tiers, child.tier)
    and is_parent_tier(tiers, parent.tier, child.tier)
    and crosses(child, parent)
}

pub spec fn has_gap(has: fn(Extent) -> Bool, tiers: [Tier], parent: Extent, token: Int) -> Bool {
  parent.start <= token < parent.end and any tier in 0..tiers.size {
    is_dividing(tiers, tier)
      and is_parent_tier(tiers, parent.tier, tier)
      and not is_covered(has, tier, token)
  }
}

// Whether a tier divides `top`, or divides one that does, and so on.
pub spec fn is_divider(tiers: [Tier], tier: Int, top: Int) -> Bool {
  decreases tier
  claim if result { top < tier }

  is_dividing(tiers, tier)
    and tiers[tier].parent is some(parent)
    and parent < tier
    and (parent == top or is_divider(tiers, parent, top))
}

pub spec fn is_blank(tiers: [Tier], span: Labeled) -> Bool {
  is_dividing(tiers, span.extent.tier) and span.label == ""
}

// Whether `part` lies from `start` up to `end`, and shares no token with a span of the tier.
pub spec fn is_vacant(
  has: fn(Extent) -> Bool,
  tier: Int,
  start: Int,
  end: Int,
  part: Extent,
) -> Bool {
  start <= part.start and part.end <= end and every it: Extent {
    if has(it) and it.tier == tier { are_apart(it, part) }
  }
}

pub spec fn straddles_either(span: Extent, start: Int, end: Int) -> Bool {
  span.start < start < span.end or span.start < end < span.end
}

// Whether a span that's added to `top` cuts the tier's blank spans at its edges.
pub spec fn gives_way_to(tiers: [Tier], tier: Int, top: Int) -> Bool {
  (tier == top and is_dividing(tiers, top)) or is_divider(tiers, tier, top)
}
