// What the tiers' rules and the edits mean, for the claims. Nothing here is compiled, and it calls
// none of the code that it judges. `has` says which spans there are.

import ./span_set { Extent, Labeled, SpanId }
import ./tier { Tier }

pub spec fn obeys_all(has: fn(Extent) -> Bool, tiers: [Tier]) -> Bool {
  every index, tier in tiers { obeys(has, index, tier) }
}

pub spec fn obeys(has: fn(Extent) -> Bool, index: Int, tier: Tier) -> Bool {
  match tier.rule {
    :overlapping => true
    :disjoint => is_disjoint(has, index)
    :overlapping_within(_) => tier.parent is some(parent) and lies_within(has, index, parent)
    :within(_) =>
      tier.parent is some(parent) and lies_within(has, index, parent) and is_disjoint(has, index)
    :divides(_) => tier.parent is some(parent)
      and lies_within(has, index, parent)
      and is_disjoint(has, index)
      and is_aligned(has, index, parent)
      and covers(has, index, parent)
  }
}

pub spec fn is_disjoint(has: fn(Extent) -> Bool, tier: Int) -> Bool {
  every a: Extent, b: Extent {
    if has(a) and has(b) and a.tier == tier and b.tier == tier and a != b { are_apart(a, b) }
  }
}

pub spec fn lies_within(has: fn(Extent) -> Bool, tier: Int, parent_tier: Int) -> Bool {
  every child: Extent {
    if has(child) and child.tier == tier { is_held(has, parent_tier, child) }
  }
}

// No child straddles an edge of a parent.
pub spec fn is_aligned(has: fn(Extent) -> Bool, tier: Int, parent_tier: Int) -> Bool {
  every child: Extent, parent: Extent {
    if has(child) and has(parent) and child.tier == tier and parent.tier == parent_tier {
      not crosses(child, parent)
    }
  }
}

// Every token that the parent tier covers, the tier covers too.
pub spec fn covers(has: fn(Extent) -> Bool, tier: Int, parent_tier: Int) -> Bool {
  every token: Size {
    if is_covered(has, parent_tier, token) { is_covered(has, tier, token) }
  }
}

pub spec fn is_held(has: fn(Extent) -> Bool, parent_tier: Int, child: Extent) -> Bool {
  any parent: Extent {
    has(parent) and parent.tier == parent_tier and is_inside(child, parent)
  }
}

pub spec fn is_covered(has: fn(Extent) -> Bool, tier: Int, token: Int) -> Bool {
  any span: Extent {
    has(span) and span.tier == tier and span.start <= token < span.end
  }
}

pub spec fn are_apart(a: Extent, b: Extent) -> Bool { a.end <= b.start or b.end <= a.start }

pub spec fn is_inside(inner: Extent, outer: Extent) -> Bool {
  outer.start <= inner.start and inner.end <= outer.end
}

pub spec fn crosses(child: Extent, parent: Extent) -> Bool {
  not are_apart(child, parent) and not is_inside(child, parent)
}

// Whether `now` is what moving a boundary makes of `was`. None stands for an id with no span.
pub spec fn is_moved(was: Labeled?, now: Labeled?, origin: Int, target: Int) -> Bool {
  before = was else return now is none
  after = now else return false
  after.label == before.label
    and after.extent.tier == before.extent.tier
    and after.extent.start
      == (if before.extent.start == origin { target } else { before.extent.start })
    and after.extent.end == (if before.extent.end == origin { target } else { before.extent.end })
}

pub spec fn is_child(tiers: [Tier], child: Extent, parent: Extent) -> Bool {
  tiers.get(child.tier) is some(tier) and tier.parent == parent.tier and is_inside(child, parent)
}

// Whether both parts of `whole` are there, and the first has its id.
pub spec fn is_cut(has: fn(Extent) -> Bool, whole: Extent, position: Int) -> Bool {
  whole.start < position < whole.end
    and has(Extent { ..whole, end: position })
    and any id: SpanId { has(Extent { ..whole, id, start: position }) }
}

// Whether the spans `now` are what splitting `span` makes of those that `were`.
pub spec fn is_split(
  were: fn(Extent) -> Bool,
  now: fn(Extent) -> Bool,
  tiers: [Tier],
  span: Extent,
  position: Int,
) -> Bool {
  every it: Extent {
    if were(it) {
      if must_cut(were, now, tiers, span, position, it) {
        is_cut(now, it, position) and not now(it)
      } else {
        now(it)
      }
    }
  }
}

// A split cuts the span itself, and each straddling child of a span that it cuts.
pub spec fn must_cut(
  were: fn(Extent) -> Bool,
  now: fn(Extent) -> Bool,
  tiers: [Tier],
  span: Extent,
  position: Int,
  it: Extent,
) -> Bool {
  it == span
    or (it.start < position < it.end and any parent: Extent {
      were(parent) and not now(parent) and is_child(tiers, it, parent)
    })
}
