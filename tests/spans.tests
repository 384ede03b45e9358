import tiers { Sequence, Span }
import ./helpers { brief, letters }

fn sample() -> Sequence<Char> {
  var text = letters("banana bread")
  text.declare("words", :disjoint)
  text.declare("notes", :overlapping)
  text
}

test "a span can be added, read, relabeled and removed" {
  var text = sample()
  id = text.add("words", 7, 12, "bred")
  text.relabel(id, "bread")
  expect text.get(id) == Span { id, tier: "words", start: 7, end: 12, label: "bread" }
  expect text.tokens_of(id) == "bread".char_list()

  text.remove(id)
  expect text.get(id) is none and text.spans("words").is_empty()
}

test "a removed span's id never refers to another" {
  var text = sample()
  id = text.add("words", 0, 6, "banana")
  text.remove(id)
  expect text.add("words", 0, 6, "banana") != id
  expect text.remove(id) fails :unknown_span(_)
  expect text.relabel(id, "x") fails :unknown_span(_)
  expect text.tokens_of(id) fails :unknown_span(_)
}

test "spans on a disjoint tier may touch, but not overlap" {
  var text = sample()
  _ = text.add("words", 2, 6, "nana")
  (start, end) = each((0, 3), (5, 8), (2, 6), (3, 4), (0, 12))
  expect text.add("words", start, end, "x") fails :blocked(:overlap, Span { label: "nana", .. })

  _ = text.add("words", 6, 12, " bread")
  _ = text.add("words", 0, 2, "ba")
  expect brief(text.spans("words")) == "0-2:ba 2-6:nana 6-12: bread"
}

test "an overlapping tier lists its spans by start, then end, then age" {
  var text = sample()
  for (start, end, label) in [(3, 5, "d"), (0, 9, "b"), (0, 9, "c"), (0, 4, "a")] {
    _ = text.add("notes", start, end, label)
  }

  expect brief(text.spans("notes")) == "0-4:a 0-9:b 0-9:c 3-5:d"
}

test "a span covers at least one token, and no more than there are" {
  var text = sample()
  (start, end) = each((3, 3), (4, 3), (-1, 3), (0, 13), (Int.min_value(), Int.max_value()))
  expect text.add("notes", start, end, "x") fails :bad_range(_, _)
}

test "a tier is declared once, before it's used" {
  var text = sample()
  expect text.declare("words", :overlapping) fails :tier_exists("words")
  expect text.add("turns", 0, 1, "x") fails :unknown_tier("turns")
  expect text.spans("turns") fails :unknown_tier("turns")
  expect text.tiers() == [("words", :disjoint), ("notes", :overlapping)]
}
