import tiers { Sequence, Span, SpanId }

// Returns a sequence of characters, with no tiers.
pub fn letters(text: Str) -> Sequence<Char> { Sequence.new(text.char_list()) }

// Writes spans as in "0-2:ba 2-6:nana".
pub fn brief(spans: [Span]) -> Text { spans.map(it => "{it.start}-{it.end}:{it.label}").join(" ") }

// Returns the id of the first span on a tier that has this label.
pub fn id_of(text: Sequence<Char>, tier: Str, label: Str) -> SpanId {
  text.spans(tier).first_where(it => it.label == label)?.id else panic("no span is labeled {label}")
}
