// What a user declares about a tier.

import ./meaning { is_divider }

// How a tier's spans may lie. Each Text is the name of the parent tier.
pub type Rule =
  | overlapping               // Anywhere.
  | disjoint                  // Anywhere, as long as no two overlap.
  | within(Text)              // Each within one parent span, and no two overlapping.
  | overlapping_within(Text)  // Each within one parent span.
  | divides(Text)             // Covering each parent span exactly, with no gaps or overlaps.

pub table Rule.may_overlap(self) -> Bool {
  :overlapping or :overlapping_within(_) => true
  :disjoint or :within(_) or :divides(_) => false
}

pub fn Rule.parent(self) -> Str? {
  // Other claims call this, so it has one of its own.
  claim match result {
    some(name) =>
      self == :within(name) or self == :overlapping_within(name) or self == :divides(name)
    none => self is :overlapping | :disjoint
  }

  match self {
    :overlapping | :disjoint => none
    :within(name) | :overlapping_within(name) | :divides(name) => name
  }
}

pub fn Rule.is_dividing(self) -> Bool { self is :divides(_) }

// `parent` is the index of the tier that the rule names, which was declared earlier.
pub data Tier { name: Text, rule: Rule, parent: Size? }
  where (parent is none) == (rule is :overlapping | :disjoint)

// Whether a span of this tier is blank, given its label. A blank span stands in for children that
// haven't been marked yet, so it comes and goes with its parent, and gives way to a span that's
// added.
pub fn Tier.is_blank(self, label: Str) -> Bool { @rule.is_dividing() and label.is_empty() }

pub spec fn are_in_order(tiers: [Tier]) -> Bool {
  every index, tier in tiers {
    if tier.parent is some(parent) { parent < index }
  }
}

// Returns the tiers under `top`, each with its parent's index. A parent comes before its children.
pub fn descendants(tiers: [Tier], top: Size) -> List<(Size, Size)> {
  proved require are_in_order(tiers)
  claim every it in result {
    it.0 < tiers.size and top < it.0 and tiers[it.0].parent == it.1
  }

  claim every j in 0..result.size {
    every i in 0..j { result[i].0 < result[j].0 }
  }

  claim every index, tier in tiers {
    if tier.parent is some(parent) and (parent == top or result.any(it => it.0 == parent)) {
      result.has((index, parent))
    }
  }

  var found = List<(Size, Size)>()
  for index, tier in tiers {
    parent = tier.parent else continue
    if parent == top or found.any(it => it.0 == parent) { found.push((index, parent)) }
  }

  found
}

// Returns the tiers that divide `top`, those that divide them, and so on.
pub fn dividers(tiers: [Tier], top: Size) -> List<Size> {
  proved require are_in_order(tiers)
  claim result.all_distinct(it => it)
  claim every index: Size { result.has(index) == is_divider(tiers, index, top) }

  var found = List<Size>()
  for index, tier in tiers {
    parent = tier.parent else continue
    if tier.rule.is_dividing() and (parent == top or found.has(parent)) { found.push(index) }
  }

  found
}
