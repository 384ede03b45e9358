import tiers { Span }
import ./helpers { banana_bread, brief, id_of, letters }

test "a split reaches the straddling spans on every tier below, and no others" {
  var text = banana_bread()
  first = id_of(text, "Ann")
  second = text.split(first, 3)
  expect text.get(first)?.end == 3 and text.get(second)?.start == 3
  expect brief(text.spans("turns")) == "0-3:Ann 3-12:Ann"
  expect brief(text.spans("words")) == "0-3:banana 3-6:banana 7-12:bread"
  expect brief(text.spans("syllables")) == "0-2:ba 2-3:NA 3-4:NA 4-6:na 7-12:BREAD"
  expect brief(text.spans("notes")) == "2-6:loud"
}

test "a split leaves the parent whole, and the children that only touch the cut" {
  var text = banana_bread()
  _ = text.split(id_of(text, "banana"), 2)
  expect brief(text.spans("turns")) == "0-12:Ann"
  expect text.spans("syllables") == banana_bread().spans("syllables")
}

test "a split leaves alone the children of another parent that overlaps" {
  var text = letters("0123456789")
  text.declare("turns", :overlapping)
  text.declare("words", :overlapping_within("turns"))
  ann = text.add("turns", 0, 6, "Ann")
  _ = text.add("turns", 2, 10, "Bo")
  for (start, end, label) in [(1, 5, "Ann's"), (3, 5, "both"), (3, 8, "Bo's")] {
    _ = text.add("words", start, end, label)
  }

  _ = text.split(ann, 4)
  expect brief(text.spans("words")) == "1-4:Ann's 3-4:both 3-8:Bo's 4-5:Ann's 4-5:both"
}

test "a cut has to be inside the span" {
  var text = banana_bread()
  position = each(-1, 0, 6, 7, 99)
  expect text.split(id_of(text, "banana"), position) fails :bad_cut(_, _)
}

test "a join covers the tokens in between, in either order" {
  var text = banana_bread()
  (first, second) = each(("banana", "bread"), ("bread", "banana"))
  kept = id_of(text, first)
  text.join(kept, id_of(text, second), "both")
  expect text.spans("words") == [Span { id: kept, tier: "words", start: 0, end: 12, label: "both" }]
  expect brief(text.spans("syllables")) == "0-2:ba 2-4:NA 4-6:na 6-7: 7-12:BREAD"
}

test "a span in between, or a parent's edge, is in the way of a join" {
  var text = banana_bread()
  ba = id_of(text, "ba")
  na = id_of(text, "na")
  bread = id_of(text, "BREAD")
  expect text.join(ba, na, "x") fails :blocked(:overlap, Span { label: "NA", .. })
  expect text.join(na, bread, "x") fails :blocked(:parent, Span { label: "banana", .. })
  expect text.spans("syllables") == banana_bread().spans("syllables")
}

test "a join takes two spans of one tier" {
  var text = banana_bread()
  word = id_of(text, "banana")
  expect text.join(word, word, "x") fails :bad_join(_, _)
  expect text.join(word, id_of(text, "loud"), "x") fails :bad_join(_, _)
}

test "a join over another parent only adds a blank span where there was none" {
  var text = letters(".".repeat(20))
  text.declare("turns", :overlapping)
  text.declare("beats", :divides("turns"))
  ann = text.add("turns", 0, 3, "Ann")
  bo = text.add("turns", 2, 5, "Bo")
  cy = text.add("turns", 6, 9, "Cy")
  beats = text.spans("beats")
  expect brief(beats) == "0-2: 2-3: 3-5: 6-9:"

  text.join(ann, cy, "both")
  expect brief(text.spans("turns")) == "0-9:both 2-5:Bo"
  expect text.spans("turns").map(it => it.id) == [ann, bo]
  expect brief(text.spans("beats")) == "0-2: 2-3: 3-5: 5-6: 6-9:"
  expect text.spans("beats").filter(it => it.start != 5) == beats
}
