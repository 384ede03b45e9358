import tiers { Refusal, Sequence, Span, SpanId }

// Returns a sequence of characters, with no tiers.
pub fn letters(text: Str) -> Sequence<Char> { Sequence.new(text.char_list()) }

// Writes spans as in "0-2:ba 2-6:nana".
pub fn brief(spans: [Span]) -> Text { spans.map(it => "{it.start}-{it.end}:{it.label}").join(" ") }

// Returns the id of the one span that has this label, on any tier.
pub fn id_of(text: Sequence<Char>, label: Str) -> SpanId {
  [span] = all_spans(text).filter(it => it.label == label) else panic("{label} isn't one span")
  span.id
}

// Returns "banana bread" as one turn and two words, of which only the first has its syllables
// marked.
pub fn partly_marked() -> Sequence<Char> {
  var text = letters("banana bread")
  text.declare("turns", :disjoint)
  text.declare("words", :within("turns"))
  text.declare("syllables", :divides("words"))
  _ = text.add("turns", 0, 12, "Ann")
  _ = text.add("words", 0, 6, "banana")
  _ = text.add("words", 7, 12, "bread")
  for (start, end, label) in [(0, 2, "ba"), (2, 4, "NA"), (4, 6, "na")] {
    _ = text.add("syllables", start, end, label)
  }

  text
}

// Returns the same with its last syllable marked too, and one note.
pub fn banana_bread() -> Sequence<Char> {
  var text = partly_marked()
  _ = text.add("syllables", 7, 12, "BREAD")
  text.declare("notes", :overlapping)
  _ = text.add("notes", 2, 6, "loud")
  text
}

// Returns ten tokens with two turns that overlap, and the three blank beats that divide them.
pub fn crosstalk() -> Sequence<Char> {
  var text = letters("0123456789")
  text.declare("turns", :overlapping)
  text.declare("beats", :divides("turns"))
  _ = text.add("turns", 0, 5, "A")
  _ = text.add("turns", 3, 8, "B")
  text
}

pub fn all_spans<Token: Owned>(text: Sequence<Token>) -> List<Span> {
  text.tiers().flat_map(it => text.spans(it.0))
}

pub fn message_of(call: fn() fails Refusal) -> Text {
  call() catch refusal { return "{refusal}" }
  "it wasn't refused"
}
