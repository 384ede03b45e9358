import tiers { Rule, Sequence, Span }
import ./helpers { brief, id_of, letters }

// Ann has the turn 0..8 and Bo has 8..14. Nobody has the rest.
fn sample(turn_rule: Rule = :disjoint) -> Sequence<Char> {
  var text = letters("oh hello hi Ann ...")
  text.declare("turns", turn_rule)
  text.declare("words", :within("turns"))
  text.declare("stress", :overlapping_within("words"))
  _ = text.add("turns", 0, 8, "Ann")
  _ = text.add("turns", 8, 14, "Bo")
  _ = text.add("words", 3, 8, "hello")
  _ = text.add("stress", 6, 8, "strong")
  text
}

test "a child can't stick out of its parent, even into the next one" {
  var text = sample()
  expect text.add("words", 12, 15, "Ann") fails :blocked(:parent, Span { label: "Bo", .. })
  expect text.add("words", 7, 9, "o ") fails :blocked(:parent, Span { label: "Ann", .. })
  expect text.add("words", 16, 19, "...") fails :no_parent("turns")

  _ = text.add("words", 8, 14, "all")
  expect brief(text.spans("words")) == "3-8:hello 8-14:all"
}

test "children overlap only if their rule says that they may" {
  var text = sample()
  expect text.add("words", 0, 4, "oh h") fails :blocked(:overlap, Span { label: "hello", .. })
  _ = text.add("stress", 3, 7, "rising")
  expect brief(text.spans("stress")) == "3-7:rising 6-8:strong"
}

test "a child is in the way of its parent's removal" {
  var text = sample()
  expect text.remove(id_of(text, "Ann")) fails :blocked(:child, Span { label: "hello", .. })

  text.remove(id_of(text, "Bo"))
  expect brief(text.spans("turns")) == "0-8:Ann"
}

test "a span can be removed with everything under it" {
  var text = sample()
  _ = text.add("words", 9, 11, "hi")
  text.remove_with_children(id_of(text, "Ann"))
  expect brief(text.spans("words")) == "9-11:hi" and text.spans("stress").is_empty()
}

test "a child stays as long as one of its overlapping parents does" {
  var text = sample(:overlapping)
  _ = text.add("words", 0, 2, "oh")
  cy = text.add("turns", 1, 10, "Cy")
  text.remove_with_children(id_of(text, "Ann"))
  expect brief(text.spans("words")) == "3-8:hello" and brief(text.spans("stress")) == "6-8:strong"
  expect text.remove(cy) fails :blocked(:child, Span { label: "hello", .. })
}

test "a parent is declared before its child, so no tier is its own ancestor" {
  var text = sample()
  expect text.declare("loop", :within("loop")) fails :unknown_tier("loop")
  expect text.tiers().size == 3
}

test "a child needs one parent that holds all of it, and not two that cover it between them" {
  var text = sample(:overlapping)
  _ = text.add("turns", 0, each(5, 6), "Cy")
  _ = text.add("turns", 5, 8, "Di")
  ann = id_of(text, "Ann")
  expect text.remove(ann) fails :blocked(:child, Span { label: "hello", .. })
  text.remove_with_children(ann)
  expect text.spans("words").is_empty()
}
