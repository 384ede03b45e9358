import tiers { Edge, Obstacle, Sequence, Span }
import ./helpers { all_spans, brief, crosstalk, id_of, letters, message_of }

// Returns a turn with two words and their syllables, and two noises that have nothing to do with
// it.
fn greeting() -> Sequence<Char> {
  var text = letters(".".repeat(20))
  text.declare("turns", :disjoint)
  text.declare("words", :within("turns"))
  text.declare("syllables", :divides("words"))
  text.declare("noises", :overlapping)
  _ = text.add("turns", 0, 12, "Ann")
  _ = text.add("words", 0, 4, "good")
  _ = text.add("words", 4, 10, "morning")
  _ = text.add("syllables", 0, 4, "gud")
  _ = text.add("syllables", 4, 7, "mor")
  _ = text.add("syllables", 7, 10, "ning")
  _ = text.add("noises", 6, 10, "cough")
  _ = text.add("noises", 10, 14, "door")
  text
}

// Writes the spans that have moved, once it has checked that nothing else about any has changed.
fn moved_since(before: Sequence<Char>, after: Sequence<Char>) -> Text {
  expect all_spans(after).size == all_spans(before).size
  for now in all_spans(after) {
    expect before.get(now.id) is some(was) and was.tier == now.tier and was.label == now.label
  }

  brief(all_spans(after).filter(it => before.get(it.id) != it))
}

// Moves an edge of the span that has this label, and writes the spans that moved.
fn move(edit text: Sequence<Char>, label: Str, edge: Edge, position: Int) -> Text {
  before = copy text
  text.move_edge(id_of(text, label), edge, position)
  moved_since(before, text)
}

// Tries a move that has to be blocked and change nothing, and returns why, and by which label.
fn blocker(before: Sequence<Char>, label: Str, edge: Edge, position: Int) -> (Obstacle, Text) {
  var text = copy before
  text.move_edge(id_of(text, label), edge, position) catch refusal {
    :blocked(obstacle, span) = refusal else panic("{refusal}")
    expect all_spans(text) == all_spans(before) and before.get(span.id) == span
    return (obstacle, span.label)
  }

  panic("it wasn't refused")
}

test "a word's end takes its last syllable along, and no unrelated span" {
  var text = greeting()
  end = each(11, 8)
  expect move(edit text, "morning", :end, end) == "4-{end}:morning 7-{end}:ning"
}

test "moving a word's start opens a pause, and takes it off the boundary" {
  var text = greeting()
  expect move(edit text, "morning", :start, 5) == "5-10:morning 5-7:mor"
  before = copy text
  text.move_boundary(4, 3)
  expect moved_since(before, text) == "0-3:good 0-3:gud"
}

test "an edge takes along the children's children, and joins a boundary that it lands on" {
  var text = greeting()
  expect move(edit text, "Ann", :start, 1) == "1-12:Ann 1-4:good 1-4:gud"
  text = greeting()
  expect move(edit text, "Ann", :end, 10) == "0-10:Ann"
  expect move(edit text, "Ann", :end, 11) == "0-11:Ann 4-11:morning 7-11:ning"
}

test "a span with no children moves alone" {
  var text = greeting()
  expect move(edit text, "cough", :end, 12) == "6-12:cough"
}

test "a blank child moves as any other does, and the parent stays" {
  var text = greeting()
  _ = text.add("words", 10, 12, "all")
  expect move(edit text, "all", :start, 11) == "11-12:all 11-12:"
  expect move(edit text, "all", :start, 10) == "10-12:all 10-12:"
  expect move(edit text, "all", :end, 11) == "10-11:all 10-11:"
}

test "a move of an edge that's refused names the span in the way, and changes nothing" {
  expect blocker(greeting(), "morning", :end, 7) == (:collapse, "ning")
  expect blocker(greeting(), "cough", :end, 2) == (:collapse, "cough")
  expect blocker(greeting(), "good", :end, 5) == (:overlap, "morning")
  expect blocker(greeting(), "morning", :end, 13) == (:parent, "Ann")
  expect blocker(greeting(), "Ann", :end, 9) == (:child, "morning")
}

test "an edge may stay where it is" {
  var text = greeting()
  span = each(all_spans(text))
  expect move(edit text, span.label, :start, span.start) == ""
  expect move(edit text, span.label, :end, span.end) == ""
}

test "an unknown span is refused before a bad position is" {
  var text = greeting()
  (morning, door) = (id_of(text, "morning"), id_of(text, "door"))
  expect text.move_edge(morning, :end, 21) fails :bad_position(21)
  expect text.move_edge(morning, :end, -1) fails :bad_position(-1)
  expect all_spans(text) == all_spans(greeting())

  text.remove(door)
  before = copy text
  expect text.move_edge(door, :start, each(11, 21)) fails :unknown_span(id) and id == door
  expect all_spans(text) == all_spans(before)
}

test "an edge can go to either end of the sequence" {
  var text = greeting()
  expect move(edit text, "door", :end, 20) == "10-20:door"
  expect move(edit text, "door", :start, 0) == "0-20:door"
}

test "a span of a dividing tier can't move by itself" {
  expect blocker(greeting(), "mor", :end, 6) == (:gap, "morning")
  expect blocker(greeting(), "mor", :start, 5) == (:gap, "morning")
  expect blocker(greeting(), "mor", :end, 8) == (:overlap, "ning")
  expect blocker(greeting(), "ning", :end, 11) == (:parent, "morning")
}

test "a dividing child can't be taken away from its second parent" {
  expect blocker(crosstalk(), "A", :end, 4) == (:gap, "B")
  expect blocker(crosstalk(), "B", :start, 4) == (:gap, "A")
}

test "where parents overlap, only the span's own children move" {
  var text = letters("0123456789")
  text.declare("turns", :overlapping)
  text.declare("phrases", :overlapping_within("turns"))
  text.declare("tones", :overlapping_within("phrases"))
  end_of_a = each(8, 10)
  _ = text.add("turns", 0, end_of_a, "A")
  _ = text.add("turns", 4, 8, "B")
  _ = text.add("phrases", 2, 8, "only A's")
  _ = text.add("phrases", 6, 8, "shared")

  // The first lies inside B, but in no phrase of B's.
  _ = text.add("tones", 5, 8, "fall")
  _ = text.add("tones", 7, 8, "rise")

  // A holds the shared phrase back only if it ends there too, but A's phrase always holds "rise".
  expected = if end_of_a == 8 { "4-9:B" } else { "4-9:B 6-9:shared" }
  expect move(edit text, "B", :end, 9) == expected
}

test "of several spans in the way, an edge names the one that a boundary would" {
  var text = greeting()
  _ = text.add("turns", 14, 18, "Bo")
  _ = text.add("words", 15, 18, "hi")

  // No unrelated span shares these edges, so the two calls move the same spans.
  (label, edge, origin) = each(("Ann", Edge.start, 0), ("Bo", Edge.end, 18))
  position = each(0..=20)
  var other = copy text
  by_edge = message_of(() => text.move_edge(id_of(text, label), edge, position))
  expect by_edge == message_of(() => other.move_boundary(origin, position))
  expect all_spans(text) == all_spans(other)
}

// Returns two turns that overlap, and end together.
fn interruption() -> Sequence<Char> {
  var text = letters(".".repeat(20))
  text.declare("turns", :overlapping)
  _ = text.add("turns", 0, 10, "Ann")
  _ = text.add("turns", 6, 10, "Bo")
  text
}

// Returns the same, with a word and its syllable that lie in both turns.
fn backchannel() -> Sequence<Char> {
  var text = interruption()
  text.declare("words", :overlapping_within("turns"))
  text.declare("syllables", :divides("words"))
  _ = text.add("words", 6, 10, "mhm")
  _ = text.add("syllables", 6, 10, "m")
  text
}

test "a child stays if it shares the edge with a parent that stays" {
  var text = backchannel()
  end = each(12, 8, 5)
  expect move(edit text, "Ann", :end, end) == "0-{end}:Ann"
  text = backchannel()
  expect move(edit text, "Bo", :end, 12) == "6-12:Bo"
}

test "a child goes along if its second parent doesn't share the edge" {
  var text = backchannel()
  expect move(edit text, "Bo", :start, 7) == "7-10:Bo 7-10:mhm 7-10:m"
}

test "a shared child can still be moved by its own edge, or with the boundary" {
  var text = backchannel()
  expect move(edit text, "mhm", :end, 9) == "6-9:mhm 6-9:m"
  text = backchannel()
  text.move_boundary(10, 12)
  expect moved_since(backchannel(), text) == "0-12:Ann 6-12:Bo 6-12:mhm 6-12:m"
}

test "a span that stays only holds back its own children" {
  var text = interruption()
  text.declare("words", :overlapping_within("turns"))
  _ = text.add("words", 6, 10, "mhm")
  _ = text.add("words", 4, 10, "morning")
  expect move(edit text, "Ann", :end, 12) == "0-12:Ann 4-12:morning"
}

test "a dividing child that stays can leave a gap in the span that moves, or stick out of it" {
  var text = interruption()
  text.declare("beats", :divides("turns"))
  expect brief(text.spans("beats")) == "0-6: 6-10:"
  (ann, beat) = (text.spans("turns")[0], text.spans("beats")[1])
  expect text.move_edge(ann.id, :end, 12) fails :blocked(:gap, named) and named == ann
  expect text.move_edge(ann.id, :end, 8) fails :blocked(:child, named) and named == beat
  expect move(edit text, "Ann", :end, 6) == "0-6:Ann"
}

test "a start is held back too, and so is a child's child" {
  var text = letters(".".repeat(20))
  text.declare("turns", :overlapping)
  text.declare("words", :overlapping_within("turns"))
  text.declare("tones", :overlapping_within("words"))
  _ = text.add("turns", 4, 14, "Ann")
  _ = text.add("turns", 4, 8, "Bo")
  _ = text.add("words", 4, 8, "mhm")
  _ = text.add("words", 4, 12, "morning")
  _ = text.add("tones", 4, 6, "rise")
  _ = text.add("tones", 4, 10, "fall")
  expect move(edit text, "Ann", :start, 2) == "2-14:Ann 2-12:morning 2-10:fall"
}
