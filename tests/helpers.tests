import tiers { Sequence, Span }

// Returns a sequence of characters, with no tiers.
pub fn letters(text: Str) -> Sequence<Char> { Sequence.new(text.char_list()) }

// Writes spans as in "0-2:ba 2-6:nana".
pub fn brief(spans: [Span]) -> Text { spans.map(it => "{it.start}-{it.end}:{it.label}").join(" ") }
