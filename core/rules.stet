// Decides whether a change keeps the tiers' rules. It relies on the spans having obeyed them
// before, and so only looks where the change could have broken one.
//
// Thousands of the spans that change may overlap each other, and the same children. So the
// searches for orphans and gaps go through a tier once for all of them, and not once for each.

import ./change { Change }
import ./meaning {
  are_apart, collide, covers, crosses, has_gap, is_aligned, is_covered, is_disjoint, is_held,
  is_inside, is_misaligned, is_orphan, lies_within, obeys, obeys_all,
}
import ./outline { Outline }
import ./span_set { Extent, SpanSet, last_position }
import ./stretch { Stretch, without_repeats }
import ./tier { Tier }

// A broken rule, with the spans as they would be after the change.
pub type Violation =
  | overlap(changed: Extent, other: Extent)
  | orphan(child: Extent)                    // No parent span contains it.
  | crossing(child: Extent, parent: Extent)  // A dividing span straddles an edge of the parent.
  | gap(parent: Extent, position: Size)      // No dividing span covers this token of the parent.

// Whether the spans that a violation names are there after the change, and break the rule that it
// says.
pub spec fn Violation.is_real(self, tiers: [Tier], before: SpanSet, change: Change) -> Bool {
  match self {
    :overlap(changed, other) =>
      change.written.has(changed) and change.has(before, other) and collide(tiers, changed, other)
    :orphan(child) =>
      change.has(before, child) and is_orphan(it => change.has(before, it), tiers, child)
    :crossing(child, parent) => change.has(before, child)
      and change.has(before, parent)
      and is_misaligned(tiers, child, parent)
    :gap(parent, token) =>
      change.has(before, parent) and has_gap(it => change.has(before, it), tiers, parent, token)
  }
}

// The same for one tier, which may not have been declared yet.
spec fn Violation.is_on(self, index: Int, tier: Tier, before: SpanSet, change: Change) -> Bool {
  match self {
    :overlap(_, _) => not tier.rule.may_overlap() and @is_overlap(index, before, change)
    :orphan(_) => tier.parent is some(parent) and @is_orphan(index, parent, before, change)
    :crossing(_, _) => tier.rule is :divides(_)
      and tier.parent is some(parent)
      and @is_crossing(index, parent, before, change)
    :gap(_, _) => tier.rule is :divides(_)
      and tier.parent is some(parent)
      and @is_gap(index, parent, before, change)
  }
}

spec fn Violation.is_overlap(self, tier: Int, before: SpanSet, change: Change) -> Bool {
  self is :overlap(changed, other)
    and change.written.has(changed)
    and change.has(before, other)
    and changed.tier == tier
    and other.tier == tier
    and changed != other
    and not are_apart(changed, other)
}

spec fn Violation.is_orphan(
  self,
  tier: Int,
  parent_tier: Int,
  before: SpanSet,
  change: Change,
) -> Bool {
  self is :orphan(child)
    and change.has(before, child)
    and child.tier == tier
    and not is_held(it => change.has(before, it), parent_tier, child)
}

spec fn Violation.is_crossing(
  self,
  tier: Int,
  parent_tier: Int,
  before: SpanSet,
  change: Change,
) -> Bool {
  self is :crossing(child, parent)
    and change.has(before, child)
    and change.has(before, parent)
    and child.tier == tier
    and parent.tier == parent_tier
    and crosses(child, parent)
}

spec fn Violation.is_gap(
  self,
  tier: Int,
  parent_tier: Int,
  before: SpanSet,
  change: Change,
) -> Bool {
  self is :gap(parent, token)
    and change.has(before, parent)
    and parent.tier == parent_tier
    and parent.start <= token < parent.end
    and not is_covered(it => change.has(before, it), tier, token)
}

// Parents are checked before their children, so the violation is the one nearest to its cause.
pub fn find_violation(tiers: [Tier], before: SpanSet, change: Change) -> Violation? {
  claim if result is none and obeys_all(it => before.has(it), tiers) {
    obeys_all(it => change.has(before, it), tiers)
  }

  claim if result is not none { not obeys_all(it => change.has(before, it), tiers) }
  claim if result is some(found) { found.is_real(tiers, before, change) }

  for index, tier in tiers {
    if find_on_tier(index, tier, before, change) is some(found) { return found }
  }

  none
}

// Checks a tier that's being declared, which had no spans before.
pub fn find_on_new_tier(index: Size, tier: Tier, before: SpanSet, change: Change) -> Violation? {
  proved require every it: Extent {
    if before.has(it) { it.tier != index }
  }

  claim (result is none) == obeys(it => change.has(before, it), index, tier)

  // The parents that are already there haven't been held to this rule, so they're all looked at.
  if tier.rule.is_dividing() and tier.parent is some(parent) {
    everything = Stretch { start: 0, end: last_position }
    if find_gap_in(index, parent, before, change, [everything]) is some(found) { return found }
  }

  find_on_tier(index, tier, before, change)
}

fn find_on_tier(index: Size, tier: Tier, before: SpanSet, change: Change) -> Violation? {
  claim if result is none and obeys(it => before.has(it), index, tier) {
    obeys(it => change.has(before, it), index, tier)
  }

  claim if result is not none { not obeys(it => change.has(before, it), index, tier) }
  claim if result is some(found) { found.is_on(index, tier, before, change) }

  if tier.parent is some(parent) {
    if find_orphan(index, parent, before, change) is some(found) { return found }
    if tier.rule.is_dividing() {
      if find_crossing(index, parent, before, change) is some(found) { return found }
      if find_gap(index, parent, before, change) is some(found) { return found }
    }
  }

  if tier.rule.may_overlap() { none } else { find_overlap(index, before, change) }
}

fn find_overlap(tier: Size, before: SpanSet, change: Change) -> Violation? {
  claim if result is none and is_disjoint(it => before.has(it), tier) {
    is_disjoint(it => change.has(before, it), tier)
  }

  claim if result is not none { not is_disjoint(it => change.has(before, it), tier) }
  claim if result is some(found) { found.is_overlap(tier, before, change) }

  for _, span in change.written.by_id {
    changed = span.extent
    if changed.tier != tier { continue }
    others =
      change.overlapping(before, tier, changed.start, changed.end).filter(it => it != changed)
    if others.min_by(it => it.start) is some(other) { return :overlap(changed, other) }
  }

  none
}

fn find_orphan(tier: Size, parent_tier: Size, before: SpanSet, change: Change) -> Violation? {
  claim if result is none and lies_within(it => before.has(it), tier, parent_tier) {
    lies_within(it => change.has(before, it), tier, parent_tier)
  }

  claim if result is not none {
    not lies_within(it => change.has(before, it), tier, parent_tier)
  }

  claim if result is some(found) { found.is_orphan(tier, parent_tier, before, change) }

  if without_parent(change.written_on(tier), parent_tier, before, change).first() is some(child) {
    return :orphan(child)
  }

  lost = lost_stretches(parent_tier, before, change)
  if lost.is_empty() { return none }
  orphans = orphans_near(lost, tier, parent_tier, before, change)
  orphan_to_name(orphans, lost).map(child => :orphan(child))
}

// Picks as `find_overlap` does: it takes the changed spans in the order that the edit came to them,
// and names the earliest span in the way of the first that has any. Here the orphans were all found
// at once, so it goes by the stretch that each of those parents lost.
fn orphan_to_name(take orphans: List<Extent>, lost: [Stretch]) -> Extent? {
  claim if result is some(child) { (old orphans).has(child) } else { (old orphans).is_empty() }

  if orphans.size <= 1 { return orphans.first() }
  outline = Outline(orphans)
  if lost.first_where(it => outline.overlaps(it)) is some(first) {
    orphans.retain(it => it.start < first.end and first.start < it.end)
  }

  orphans.min_by(it => it.start)
}

// Returns the tier's spans that the change leaves with no parent, by what it does to the parents.
pub fn left_without_parent(
  tier: Size,
  parent_tier: Size,
  before: SpanSet,
  change: Change,
) -> List<Extent> {
  claim every child in result {
    change.has(before, child)
      and child.tier == tier
      and not is_held(it => change.has(before, it), parent_tier, child)
  }

  claim every child: Extent {
    if change.has(before, child)
        and child.tier == tier
        and is_held(it => before.has(it), parent_tier, child) {
      result.has(child) or is_held(it => change.has(before, it), parent_tier, child)
    }
  }

  orphans_near(lost_stretches(parent_tier, before, change), tier, parent_tier, before, change)
}

// Returns the tier's spans around the stretches that have no parent after the change. A stretch
// with no tokens is searched too. Where two parents that touch or overlap take the place of one, no
// token is lost, but a child that reaches across from one to the other is inside neither.
fn orphans_near(
  lost: [Stretch],
  tier: Size,
  parent_tier: Size,
  before: SpanSet,
  change: Change,
) -> List<Extent> {
  without_parent(change.near(before, tier, lost), parent_tier, before, change)
}

// Returns the children that no span of the parent tier contains after the change.
fn without_parent(
  children: [Extent],
  parent_tier: Size,
  before: SpanSet,
  change: Change,
) -> List<Extent> {
  claim every child: Extent {
    result.has(child)
      == (children.has(child) and not is_held(it => change.has(before, it), parent_tier, child))
  }

  parents = Outline(change.near(before, parent_tier, children.map(first_token)))
  children.filter(it => not parents.contains(it))
}

// Only parents that overlap each other can have a crossing without an orphan.
fn find_crossing(tier: Size, parent_tier: Size, before: SpanSet, change: Change) -> Violation? {
  claim if result is none and is_aligned(it => before.has(it), tier, parent_tier) {
    is_aligned(it => change.has(before, it), tier, parent_tier)
  }

  claim if result is not none {
    not is_aligned(it => change.has(before, it), tier, parent_tier)
  }

  claim if result is some(found) { found.is_crossing(tier, parent_tier, before, change) }

  for _, span in change.written.by_id {
    changed = span.extent
    if changed.tier == tier
        and crossed_parent(changed, parent_tier, before, change) is some(parent) {
      return :crossing(changed, parent)
    }

    if changed.tier == parent_tier
        and crossing_child(changed, tier, before, change) is some(child) {
      return :crossing(child, changed)
    }
  }

  none
}

fn crossed_parent(child: Extent, parent_tier: Size, before: SpanSet, change: Change) -> Extent? {
  claim if result is some(parent) {
    change.has(before, parent) and parent.tier == parent_tier and crosses(child, parent)
  } else {
    every parent: Extent {
      if change.has(before, parent) and parent.tier == parent_tier { not crosses(child, parent) }
    }
  }

  parents = change.overlapping(before, parent_tier, child.start, child.end)
  parents.first_where(it => not it.contains(child))
}

fn crossing_child(parent: Extent, tier: Size, before: SpanSet, change: Change) -> Extent? {
  claim if result is some(child) {
    change.has(before, child) and child.tier == tier and crosses(child, parent)
  } else {
    every child: Extent {
      if change.has(before, child) and child.tier == tier { not crosses(child, parent) }
    }
  }

  at_start = change.overlapping(before, tier, parent.start, parent.start)
  at_end = change.overlapping(before, tier, parent.end, parent.end)
  at_start.first() else at_end.first()
}

// A gap can only open where a parent has gained tokens or a child has lost them.
fn find_gap(tier: Size, parent_tier: Size, before: SpanSet, change: Change) -> Violation? {
  claim if result is none and covers(it => before.has(it), tier, parent_tier) {
    covers(it => change.has(before, it), tier, parent_tier)
  }

  claim if result is not none { not covers(it => change.has(before, it), tier, parent_tier) }
  claim if result is some(found) { found.is_gap(tier, parent_tier, before, change) }

  // Parents that move together gain much the same tokens, which need only be searched once.
  gained = without_repeats(gained_stretches(parent_tier, before, change))
  if find_gap_in(tier, parent_tier, before, change, gained) is some(found) { return found }

  // Most of what's lost goes along with its parent, and needs no search of its own.
  lost = under_parents(lost_stretches(tier, before, change), parent_tier, before, change)
  find_gap_in(tier, parent_tier, before, change, lost)
}

// Looks through the stretches for a token that the parent tier covers and the tier doesn't.
fn find_gap_in(
  tier: Size,
  parent_tier: Size,
  before: SpanSet,
  change: Change,
  stretches: [Stretch],
) -> Violation? {
  proved require every it in stretches { it.has_tokens() }
  claim if result is none {
    every it in stretches { has_no_gap(tier, parent_tier, before, change, it) }
  }

  claim if result is not none { not covers(it => change.has(before, it), tier, parent_tier) }
  claim if result is some(found) { found.is_gap(tier, parent_tier, before, change) }

  for stretch in stretches {
    for gap in change.gaps(before, tier, stretch.start, stretch.end) {
      if change.overlapping(before, parent_tier, gap.start, gap.end).first() is some(parent) {
        return :gap(parent, max(gap.start, parent.start))
      }
    }
  }

  none
}

spec fn has_no_gap(
  tier: Size,
  parent_tier: Size,
  before: SpanSet,
  change: Change,
  stretch: Stretch,
) -> Bool {
  every token in stretch.start..stretch.end {
    if is_covered(it => change.has(before, it), parent_tier, token) {
      is_covered(it => change.has(before, it), tier, token)
    }
  }
}

// Returns the stretches that have a token of the parent tier after the change. A gap is a token
// that's left uncovered, so a stretch with no tokens can't hold one, even inside a parent.
fn under_parents(
  take stretches: List<Stretch>,
  parent_tier: Size,
  before: SpanSet,
  change: Change,
) -> List<Stretch> {
  claim every it in result { it.has_tokens() }
  claim every stretch in old stretches {
    result.has(stretch) or every token in stretch.start..stretch.end {
      not is_covered(it => change.has(before, it), parent_tier, token)
    }
  }

  stretches.retain(it => it.has_tokens())
  parents = Outline(change.near(before, parent_tier, stretches))
  stretches.retain(it => parents.overlaps(it))
  stretches
}

// Returns the stretch of each of the tier's written spans that it may not have covered before.
fn gained_stretches(tier: Size, before: SpanSet, change: Change) -> List<Stretch> {
  claim every token: Size {
    if is_covered(it => change.has(before, it), tier, token) {
      is_covered(it => before.has(it), tier, token) or result.any(it => it.has(token))
    }
  }

  written = change.written_on(tier)
  around = Outline(before.near(tier, outer_tokens(written)))
  written.map(it => around.unshared_stretch(it))
}

// Returns the stretch of each of the tier's former spans that it may no longer hold in one piece.
// It has no tokens if the spans that are now at its two ends touch or overlap.
fn lost_stretches(tier: Size, before: SpanSet, change: Change) -> List<Stretch> {
  claim every part: Extent {
    if is_held(it => before.has(it), tier, part) {
      is_held(it => change.has(before, it), tier, part) or part.overlaps_any(result)
    }
  }

  claim every token: Size {
    if is_covered(it => before.has(it), tier, token) {
      is_covered(it => change.has(before, it), tier, token) or result.any(it => it.has(token))
    }
  }

  former = change.former_on(before, tier)
  around = Outline(change.near(before, tier, outer_tokens(former)))
  former.map(it => around.unshared_stretch(it))
}

fn first_token(span: Extent) -> Stretch { Stretch { start: span.start, end: span.start + 1 } }

fn last_token(span: Extent) -> Stretch { Stretch { start: span.end - 1, end: span.end } }

fn outer_tokens(spans: [Extent]) -> List<Stretch> { spans.map(first_token) + spans.map(last_token) }
