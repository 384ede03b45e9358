import tiers { Edge, Span, SpanId }
import ./helpers { all_spans, banana_bread, id_of, letters, message_of }

test "each obstacle's message names the span, and says why it's in the way" {
  var text = banana_bread()
  (ba, na) = (id_of(text, "ba"), id_of(text, "na"))
  expect message_of(() => text.move_boundary(6, 8))
    == `words "bread" at 7..12 is in the way: it would be overlapped`
  expect message_of(() => text.join(na, id_of(text, "BREAD"), "x"))
    == `words "banana" at 0..6 is in the way: a child would stick out of it`
  expect message_of(() => text.remove(id_of(text, "banana")))
    == `syllables "ba" at 0..2 is in the way: it would stick out of a parent, or have none`
  expect message_of(() => text.remove(ba))
    == `words "banana" at 0..6 is in the way: a tier that divides it would leave a gap`
  expect message_of(() => text.move_boundary(6, 4))
    == `syllables "na" at 4..6 is in the way: it would be left with no tokens`
  expect message_of(() => { _ = text.add("syllables", 6, 7, "x") })
    == `there's no span of "words" there to be the parent`
}

test "each bad argument's message says which it was" {
  var text = banana_bread()
  (word, note) = (id_of(text, "bread"), id_of(text, "loud"))
  expect message_of(() => { _ = text.add("notes", 5, 3, "x") })
    == "5..3 isn't a range of one or more of the tokens"
  expect message_of(() => text.move_boundary(12, 13)) == "13 is outside the sequence"
  expect message_of(() => text.move_boundary(3, 2)) == "no span starts or ends at 3"
  expect message_of(() => { _ = text.split(word, 7) })
    == `words "bread" at 7..12 can't be split at 7, which isn't inside it`
  expect message_of(() => text.join(word, note, "x"))
    == `words "bread" at 7..12 and notes "loud" at 2..6 aren't two spans of one tier`
  expect message_of(() => text.remove(SpanId(99))) == "there's no span with the id 99"
  expect message_of(() => { _ = text.spans("tones") }) == `there's no tier named "tones"`
  expect message_of(() => text.declare("words", :disjoint))
    == `there's already a tier named "words"`
}

// The claims only cover calls that return, and the random edits only pass good arguments.
const numbers: List<Int> = [Int.min_value(), -1, 0, 3, 6, 12, 13, 1 << 56, Int.max_value()]

test "a call returns or is refused, whatever numbers it's given" {
  var text = banana_bread()
  (a, b) = (each(numbers), each(numbers))
  tier = each("words", "syllables", "notes")
  word = id_of(text, "banana")
  match each(0..12) {
    0 => { _ = text.add(tier, a, b, "") }
    1 => text.remove(SpanId(a))
    2 => { _ = text.split(word, a) }
    3 => text.join(word, SpanId(a), "")
    4 => text.move_boundary(a, b)
    5 => { _ = text.tokens_of(SpanId(a)) }
    6 => { _ = text.spans_in(tier, a, b) }
    7 => text.insert_tokens(a, ['x'])
    8 => { _ = text.replace_tokens(a, b, ['x']) }
    9 => { _ = text.delete_tokens(a, b, remove_emptied: true) }
    10 => text.move_edge(SpanId(a), each(Edge.all), b)
    else => { _ = text.following(tier, word, Size.of(a)) }
  } catch _ {
    expect text.spans(tier) == banana_bread().spans(tier)
  }
}

test "of several words in the way, the earliest is named, whatever its age or length" {
  var text = letters(".".repeat(60))
  text.declare("turns", :disjoint)
  text.declare("words", :within("turns"))
  ann = text.add("turns", 0, 50, "Ann")
  for (start, end, label) in [(40, 42, "late"), (30, 32, "middle"), (2, 22, "long")] {
    _ = text.add("words", start, end, label)
  }

  before = copy text
  expect text.remove(ann) fails :blocked(:child, Span { label: "long", .. })
  expect text.add("words", 10, 45, "x") fails :blocked(:overlap, Span { label: "long", .. })
  expect text.move_edge(ann, :end, 25) fails :blocked(:child, Span { label: "middle", .. })
  expect text.move_boundary(50, 25) fails :blocked(:child, Span { label: "middle", .. })
  expect all_spans(text) == all_spans(before)
}

test "of two bad arguments, the first is named" {
  var text = letters(".".repeat(20))
  text.declare("words", :disjoint)
  expect text.add("tones", 5, 3, "x") fails :unknown_tier("tones")
  expect text.declare("words", :within("tones")) fails :tier_exists("words")
  expect text.join(SpanId(98), SpanId(99), "x") fails :unknown_span(id) and id == SpanId(98)
  expect text.inside("tones", SpanId(99)) fails :unknown_tier("tones")
  expect text.move_boundary(-1, 21) fails :bad_position(-1)
  expect text.tiers() == [("words", :disjoint)] and all_spans(text).is_empty()
}
