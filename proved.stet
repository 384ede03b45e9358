// This file is only here for its proofs. They say what a user can count on in any sequence, in
// terms of tokens, as a check on the way that core/meaning.stet words the rules.

import ./core/layout { Layout }
import ./core/span_set { Extent }

spec fn is_at(layout: Layout, tier: Int, token: Int, span: Extent) -> Bool {
  layout.spans.has(span) and span.tier == tier and span.start <= token < span.end
}

pub proof fn no_token_is_marked_twice(
  layout: Layout,
  tier: Size,
  token: Size,
  a: Extent,
  b: Extent,
) {
  require tier < layout.tiers.size
    and layout.tiers[tier].rule is not :overlapping | :overlapping_within(_)
  claim if is_at(layout, tier, token, a) and is_at(layout, tier, token, b) { a == b }
}

// Reading a parent's dividing children skips none of its tokens, and strays into no others.
pub proof fn no_token_is_skipped(layout: Layout, tier: Size, parent: Extent, token: Size) {
  require tier < layout.tiers.size and layout.tiers[tier].rule is :divides(_)
  require layout.tiers[tier].parent == parent.tier and is_at(layout, parent.tier, token, parent)
  claim any child: Extent {
    is_at(layout, tier, token, child) and parent.start <= child.start and child.end <= parent.end
  }
}
