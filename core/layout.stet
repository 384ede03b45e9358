// The tiers and their spans. Every edit goes through this module, which holds it to the rules.

import ./change { Change }
import ./rules { Violation }
import ./span_set { SpanSet }
import ./tier { Tier }

const last_position: Size = 1 << 56

pub type Layout {
  pub readonly tiers: List<Tier> = [],
  pub readonly spans: SpanSet = SpanSet.new(),
  next_id: Int = 1,
}

pub fn Layout.new() -> Layout { Layout {} }

pub fn Layout.new_change(self) -> Change { Change.new(@next_id) }

// Makes the change, or else returns the rule that it would break.
pub fn Layout.apply(edit self, change: Change) -> Violation? {
  if rules.find_violation(@tiers, @spans, change) is some(violation) { return violation }
  change.apply_to(edit @spans)
  @next_id = change.next_id
  none
}

// Adds a tier along with its first spans, or else returns the rule that they would break.
pub fn Layout.declare(edit self, take tier: Tier, change: Change) -> Violation? {
  // The spans that are already there haven't been held to this rule, so they're all looked at.
  if tier.rule.is_dividing() and tier.parent is some(parent) {
    gap = rules.find_gap_in(@tiers.size, parent, @spans, change, 0, last_position)
    if gap is not none { return gap }
  }

  tiers = @tiers + [tier]
  if rules.find_violation(tiers, @spans, change) is some(violation) { return violation }
  change.apply_to(edit @spans)
  @next_id = change.next_id
  @tiers = tiers
  none
}
