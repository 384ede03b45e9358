// What a user declares about a tier.

// How a tier's spans may lie.
pub type Rule =
  | overlapping  // Anywhere.
  | disjoint     // Anywhere, as long as no two overlap.

pub table Rule.may_overlap(self) -> Bool {
  :overlapping => true
  :disjoint    => false
}

pub data Tier { name: Text, rule: Rule }
