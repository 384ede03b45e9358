import tiers { Refusal, Sequence, Span, SpanId }

// Returns a sequence of characters, with no tiers.
pub fn letters(text: Str) -> Sequence<Char> { Sequence.new(text.char_list()) }

// Writes spans as in "0-2:ba 2-6:nana".
pub fn brief(spans: [Span]) -> Text { spans.map(it => "{it.start}-{it.end}:{it.label}").join(" ") }

// Returns the id of the first span on a tier that has this label.
pub fn id_of(text: Sequence<Char>, tier: Str, label: Str) -> SpanId {
  text.spans(tier).first_where(it => it.label == label)?.id else panic("no span is labeled {label}")
}

// Returns "banana bread", marked as one turn with its words and their syllables, and one note.
pub fn banana_bread() -> Sequence<Char> {
  var text = letters("banana bread")
  text.declare("turns", :disjoint)
  text.declare("words", :within("turns"))
  text.declare("syllables", :divides("words"))
  text.declare("notes", :overlapping)
  _ = text.add("turns", 0, 12, "Ann")
  _ = text.add("words", 0, 6, "banana")
  _ = text.add("words", 7, 12, "bread")
  for (start, end, label) in [(0, 2, "ba"), (2, 4, "NA"), (4, 6, "na"), (7, 12, "bread")] {
    _ = text.add("syllables", start, end, label)
  }

  _ = text.add("notes", 2, 6, "loud")
  text
}

// Returns ten tokens with two turns that overlap, and the three blank beats that divide them.
pub fn crosstalk() -> Sequence<Char> {
  var text = letters("0123456789")
  text.declare("turns", :overlapping)
  text.declare("beats", :divides("turns"))
  _ = text.add("turns", 0, 5, "A")
  _ = text.add("turns", 3, 8, "B")
  text
}

pub fn all_spans<Token: Owned>(text: Sequence<Token>) -> List<Span> {
  text.tiers().flat_map(it => text.spans(it.0))
}

pub fn message_of(call: fn() fails Refusal) -> Text {
  call() catch refusal { return "{refusal}" }
  "it wasn't refused"
}
