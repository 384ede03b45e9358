// The tiers and their spans. Every edit goes through this module, which holds it to the rules.

import ./change { Change }
import ./rules { Violation }
import ./span_set { SpanSet }
import ./tier { Tier }

pub type Layout {
  pub readonly tiers: List<Tier> = [],
  pub readonly spans: SpanSet = SpanSet.new(),
  next_id: Int = 1,
}

pub fn Layout.new() -> Layout { Layout {} }

pub fn Layout.declare(edit self, take tier: Tier) { @tiers.push(tier) }

pub fn Layout.new_change(self) -> Change { Change.new(@next_id) }

// Makes the change, or else returns the rule that it would break.
pub fn Layout.apply(edit self, change: Change) -> Violation? {
  if rules.find_violation(@tiers, @spans, change) is some(violation) { return violation }
  change.apply_to(edit @spans)
  @next_id = change.next_id
  none
}
