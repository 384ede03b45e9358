// Shows that spans which follow a token edit still obey their rules. No check at run time backs
// this up.

import ../layout { Layout }
import ../meaning {
  are_apart, covers, crosses, is_aligned, is_covered, is_disjoint, is_dividing, is_held, is_inside,
  is_parent_tier, lies_within, obeys, obeys_all,
}
import ../outcomes { follows, is_blank_for, is_emptied, spliced_end, spliced_start }
import ../span_set { Extent, SpanId, SpanSet }
import ../splice { Splice }
import ../tier { Tier }
import ./sound { source }

// Whether the spans of the first `done` tiers have followed the edit, and nothing else has changed.
pub spec fn have_moved(before: SpanSet, moved: SpanSet, splice: Splice, done: Int) -> Bool {
  every id: SpanId {
    if before.by_id.get(id) is some(was) and was.extent.tier < done {
      follows(splice, was, moved.by_id.get(id))
    } else {
      moved.by_id.get(id) == before.by_id.get(id)
    }
  }
}

pub spec fn has_new_tokens(spans: SpanSet, splice: Splice, tier: Int) -> Bool {
  any it: Extent {
    spans.has(it) and it.tier == tier and it.overlaps(splice.start, splice.start + splice.count)
  }
}

// Whether `after` only adds blank spans to `moved`: one on each of the first `done` tiers that
// would have a gap.
pub spec fn are_filled(
  tiers: [Tier],
  moved: SpanSet,
  after: SpanSet,
  splice: Splice,
  done: Int,
) -> Bool {
  (every id, span in moved.by_id { after.by_id.get(id) == span })
    and (every id, span in after.by_id {
      moved.by_id.has(id)
        or (span.extent.tier < done
          and is_blank_for(tiers, splice, span)
          and not has_new_tokens(moved, splice, span.extent.tier)
          and tiers[span.extent.tier].parent is some(parent)
          and has_new_tokens(after, splice, parent))
    })
    and (every a: Extent, b: Extent {
      if after.has(a) and after.has(b) and not moved.has(a) and not moved.has(b) {
        a == b or a.tier != b.tier
      }
    })
    and every tier in 0..done {
      if splice.may_open_gaps()
          and is_dividing(tiers, tier)
          and tiers[tier].parent is some(parent)
          and has_new_tokens(after, splice, parent) {
        has_new_tokens(after, splice, tier)
      }
    }
}

spec fn is_outcome(before: Layout, moved: SpanSet, after: SpanSet, splice: Splice) -> Bool {
  have_moved(before.spans, moved, splice, before.tiers.size)
    and are_filled(before.tiers, moved, after, splice, before.tiers.size)
}

// Where a span is after the edit.
spec fn image(moved: SpanSet, span: Extent) -> Extent { moved.by_id.get(span.id)?.extent else span }

spec fn goes_to(splice: Splice, was: Extent, now: Extent) -> Bool {
  now.id == was.id
    and now.tier == was.tier
    and now.start == spliced_start(splice, was.start)
    and now.end == spliced_end(splice, was.end)
}

proof fn has_source(before: Layout, moved: SpanSet, after: SpanSet, splice: Splice, span: Extent) {
  require is_outcome(before, moved, after, splice) and after.has(span)
  claim if moved.has(span) {
    before.spans.has(source(before, span)) and goes_to(splice, source(before, span), span)
  } else {
    splice.may_open_gaps()
      and span.start == splice.start
      and span.end == splice.start + splice.count
      and not has_new_tokens(moved, splice, span.tier)
      and is_dividing(before.tiers, span.tier)
      and before.tiers[span.tier].parent is some(parent)
      and has_new_tokens(after, splice, parent)
  }
}

proof fn has_image(before: Layout, moved: SpanSet, after: SpanSet, splice: Splice, span: Extent) {
  require is_outcome(before, moved, after, splice)
  require before.spans.has(span) and not is_emptied(splice, span)
  claim moved.has(image(moved, span)) and after.has(image(moved, span))
  claim goes_to(splice, span, image(moved, span))
}

pub proof fn splice_keeps_rules(before: Layout, moved: SpanSet, after: SpanSet, splice: Splice) {
  require is_outcome(before, moved, after, splice)
  claim obeys_all(it => after.has(it), before.tiers)

  prove every index, tier in before.tiers { obeys(it => after.has(it), index, tier) } by {
    if not tier.rule.may_overlap() { stays_disjoint(before, moved, after, splice, index) }
    if tier.parent is some(parent) {
      stays_within(before, moved, after, splice, index, parent)
      if tier.rule.is_dividing() {
        stays_aligned(before, moved, after, splice, index, parent)
        still_covers(before, moved, after, splice, index, parent)
      }
    }
  }
}

proof fn stays_disjoint(
  before: Layout,
  moved: SpanSet,
  after: SpanSet,
  splice: Splice,
  tier: Size,
) {
  require is_outcome(before, moved, after, splice)
  require is_disjoint(it => before.spans.has(it), tier)
  claim is_disjoint(it => after.has(it), tier)

  prove every a: Extent, b: Extent {
    if after.has(a) and after.has(b) and a.tier == tier and b.tier == tier and a != b {
      are_apart(a, b)
    }
  } by {
    has_source(before, moved, after, splice, a)
    has_source(before, moved, after, splice, b)
  }
}

// A child that's left with tokens goes along with the parent that it had.
proof fn keeps_parent(
  before: Layout,
  moved: SpanSet,
  after: SpanSet,
  splice: Splice,
  child: Extent,
  parent_tier: Size,
) {
  require is_outcome(before, moved, after, splice) and moved.has(child)
  require lies_within(it => before.spans.has(it), child.tier, parent_tier)
  claim is_held(it => moved.has(it) and after.has(it), parent_tier, child)

  has_source(before, moved, after, splice, child)
  prove every parent: Extent {
    if before.spans.has(parent)
        and parent.tier == parent_tier
        and is_inside(source(before, child), parent) {
      is_held(it => moved.has(it) and after.has(it), parent_tier, child)
    }
  } by {
    has_image(before, moved, after, splice, parent)
  }
}

// Tokens that are inserted for neither side are in a span all together, or not at all.
proof fn new_tokens_stay_together(before: Layout, moved: SpanSet, after: SpanSet, splice: Splice) {
  require is_outcome(before, moved, after, splice) and splice.may_open_gaps()
  claim every it: Extent {
    if after.has(it) and it.overlaps(splice.start, splice.start + splice.count) {
      it.start <= splice.start and splice.start + splice.count <= it.end
    }
  }
}

proof fn stays_within(
  before: Layout,
  moved: SpanSet,
  after: SpanSet,
  splice: Splice,
  tier: Size,
  parent_tier: Size,
) {
  require is_outcome(before, moved, after, splice)
  require is_parent_tier(before.tiers, parent_tier, tier)
  require lies_within(it => before.spans.has(it), tier, parent_tier)
  claim lies_within(it => after.has(it), tier, parent_tier)

  prove every child: Extent {
    if after.has(child) and child.tier == tier { is_held(it => after.has(it), parent_tier, child) }
  } by {
    has_source(before, moved, after, splice, child)
    if moved.has(child) {
      keeps_parent(before, moved, after, splice, child, parent_tier)
    } else {
      new_tokens_stay_together(before, moved, after, splice)
    }
  }
}

proof fn stays_aligned(
  before: Layout,
  moved: SpanSet,
  after: SpanSet,
  splice: Splice,
  tier: Size,
  parent_tier: Size,
) {
  require is_outcome(before, moved, after, splice)
  require lies_within(it => before.spans.has(it), tier, parent_tier)
  require is_aligned(it => before.spans.has(it), tier, parent_tier)
  claim is_aligned(it => after.has(it), tier, parent_tier)

  prove every child: Extent, parent: Extent {
    if after.has(child)
        and after.has(parent)
        and child.tier == tier
        and parent.tier == parent_tier {
      not crosses(child, parent)
    }
  } by {
    has_source(before, moved, after, splice, child)
    has_source(before, moved, after, splice, parent)
    if not moved.has(child) {
      // No parent has an edge inside a new blank span.
      new_tokens_stay_together(before, moved, after, splice)
    } else if not moved.has(parent) {
      // An old child is inside an old parent, and so is clear of a new one.
      keeps_parent(before, moved, after, splice, child, parent_tier)
    }
  }
}

// Returns the old token that was in just the spans that a token is in now. One that was inserted
// for neither side has no such token.
spec fn old_token(splice: Splice, token: Int) -> Int {
  if token < splice.start { return token }
  if token >= splice.start + splice.count {
    return token - splice.count + splice.end - splice.start
  }

  if splice.start == splice.end and splice.side == :after {
    splice.start
  } else {
    min(token, splice.end - 1)
  }
}

proof fn still_covers(
  before: Layout,
  moved: SpanSet,
  after: SpanSet,
  splice: Splice,
  tier: Size,
  parent_tier: Size,
) {
  require is_outcome(before, moved, after, splice)
  require is_dividing(before.tiers, tier) and is_parent_tier(before.tiers, parent_tier, tier)
  require covers(it => before.spans.has(it), tier, parent_tier)
  claim covers(it => after.has(it), tier, parent_tier)

  prove every parent: Extent, token: Size {
    if after.has(parent) and parent.tier == parent_tier and parent.start <= token < parent.end {
      is_covered(it => after.has(it), tier, token)
    }
  } by {
    has_source(before, moved, after, splice, parent)
    if splice.may_open_gaps() and splice.start <= token < splice.start + splice.count {
      new_tokens_stay_together(before, moved, after, splice)
    } else {
      was = old_token(splice, token)
      prove is_covered(it => before.spans.has(it), parent_tier, was)
      prove every child: Extent {
        if before.spans.has(child) and child.tier == tier and child.start <= was < child.end {
          is_covered(it => after.has(it), tier, token)
        }
      } by {
        // The child that had the old token has this one now.
        prove spliced_start(splice, child.start) <= token < spliced_end(splice, child.end)
      }
    }
  }
}
