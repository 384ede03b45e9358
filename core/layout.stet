// The tiers and their spans. Every edit goes through this module, which holds it to the rules.

import ./change { Change }
import ./lemmas/splicing { have_moved, splice_keeps_rules }
import ./meaning { obeys_all }
import ./outcomes { is_spliced }
import ./rules { Violation }
import ./span_set { SpanSet }
import ./splice { Splice }
import ./tier { Tier }

pub type Layout {
  pub readonly tiers: List<Tier> = [],
  pub readonly spans: SpanSet = SpanSet.new(),
  pub readonly next_id: Int = 1,
}
  // Every tier obeys its rule after every edit.
  claim obeys_all(it => @spans.has(it), @tiers)
  claim every id, span in @spans.by_id { span.extent.tier < @tiers.size and Int(id) < @next_id }
  claim @tiers.all_distinct(it => it.name)
  claim every index, tier in @tiers {
    if tier.parent is some(parent) { parent < index and tier.rule.parent() == @tiers[parent].name }
  }

pub fn Layout.new() -> Layout { Layout {} }

pub fn Layout.new_change(self) -> Change { Change.new(@next_id) }

pub spec fn Layout.tier_named(self, name: Str) -> Size? { @tiers.find_where(it => it.name == name) }

// Whether the spans would obey the rules after a change.
pub spec fn Layout.accepts(self, change: Change) -> Bool {
  opaque
  obeys_all(it => change.has(@spans, it), @tiers)
}

// Makes the change, or else returns the rule that it would break.
pub fn Layout.apply(edit self, change: Change) -> Violation? {
  require every _, span in change.written.by_id { span.extent.tier < @tiers.size }
  require change.next_id >= @next_id

  // A change is made exactly when its outcome obeys the rules, and otherwise nothing changes.
  claim (result is none) == (old self).accepts(change)
  claim if result is none {
    @tiers == old @tiers and change.makes(old @spans, @spans) and @next_id == change.next_id
  } else {
    identical(self, old self)
  }

  claim if result is some(violation) { violation.is_real(@tiers, @spans, change) }

  if rules.find_violation(@tiers, @spans, change) is some(violation) { return violation }
  change.apply_to(edit @spans)
  @next_id = change.next_id
  none
}

// Has the spans follow an edit to the tokens. That can't break a rule, and may move every span, so
// it's done in place and isn't checked.
pub fn Layout.follow(edit self, splice: Splice) {
  claim is_spliced(old self, @spans, splice)
  claim @tiers == old @tiers and @next_id >= old @next_id

  for tier in 0..@tiers.size {
    invariant have_moved(old @spans, @spans, splice, tier)

    splice.move_tier(edit @spans, tier)
  }

  spec moved = @spans
  splice.fill_gaps(@tiers, edit @spans, edit @next_id)
  proof splice_keeps_rules(old self, moved, @spans, splice)
}

// Adds a tier along with its first spans, or else returns the rule that they would break.
pub fn Layout.declare(edit self, take tier: Tier, change: Change) -> Violation? {
  require every _, span in change.written.by_id { span.extent.tier <= @tiers.size }
  require change.next_id >= @next_id
  require if tier.parent is some(parent) {
    parent < @tiers.size and tier.rule.parent() == @tiers[parent].name
  }

  proved require every it in @tiers { it.name != tier.name }
  claim if result is none {
    @tiers == old @tiers + [old tier]
      and change.makes(old @spans, @spans)
      and @next_id == change.next_id
  }

  if rules.find_on_new_tier(@tiers.size, tier, @spans, change) is some(violation) {
    return violation
  }

  if rules.find_violation(@tiers, @spans, change) is some(violation) { return violation }
  change.apply_to(edit @spans)
  @next_id = change.next_id
  @tiers.push(tier)
  none
}
