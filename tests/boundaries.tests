import tiers { Span }
import ./helpers { banana_bread, brief, id_of }

test "moving a boundary adjusts every tier that uses it" {
  var text = banana_bread()
  text.move_boundary(6, 5)
  expect brief(text.spans("words")) == "0-5:banana 7-12:bread"
  expect brief(text.spans("syllables")) == "0-2:ba 2-4:NA 4-5:na 7-12:BREAD"
  expect brief(text.spans("notes")) == "2-5:loud"
  expect brief(text.spans("turns")) == "0-12:Ann"
}

test "two boundaries that meet move together from then on" {
  var text = banana_bread()
  text.move_boundary(6, 7)
  text.move_boundary(7, 9)
  expect brief(text.spans("words")) == "0-9:banana 9-12:bread"
}

test "the boundaries at the ends of the sequence can move in, but not out" {
  var text = banana_bread()
  expect text.move_boundary(0, -1) fails :bad_position(-1)
  expect text.move_boundary(12, 13) fails :bad_position(13)
  text.move_boundary(0, 1)
  text.move_boundary(12, 11)
  expect brief(text.spans("turns")) == "1-11:Ann"
}

test "a move that's refused names the span in the way, and moves nothing" {
  var text = banana_bread()
  expect text.move_boundary(6, 8) fails :blocked(:overlap, Span {
    label: "bread",
    tier: "words",
    ..,
  })

  expect text.move_boundary(6, 4) fails :blocked(:collapse, Span { label: "na", end: 6, .. })
  expect text.move_boundary(2, 5) fails :blocked(:collapse, Span { label: "NA", .. })
  tier = each("turns", "words", "syllables", "notes")
  expect text.spans(tier) == banana_bread().spans(tier)
}

test "a parent can't move past its child, nor a child past its parent" {
  var text = banana_bread()
  text.remove_with_children(id_of(text, "bread"))
  _ = text.split(id_of(text, "Ann"), 9)
  expect text.move_boundary(9, 5) fails :blocked(:child, Span { label: "banana", .. })
  expect text.move_boundary(6, 10) fails :blocked(:parent, Span { tier: "turns", end: 9, .. })
}

test "only a boundary can be moved, and it may stay where it is" {
  var text = banana_bread()
  expect text.move_boundary(3, 2) fails :no_boundary(3)
  text.move_boundary(6, 6)
  expect text.spans("words") == banana_bread().spans("words")
}
