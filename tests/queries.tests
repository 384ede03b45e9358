import tiers { Sequence, SpanId }
import ./helpers { brief, letters }

// Returns a sequence, and a note that covers "cat sa".
fn sample() -> (Sequence<Char>, SpanId) {
  var text = letters("the cat sat on the very long doormat")
  text.declare("words", :disjoint)
  text.declare("notes", :overlapping)
  for (start, end, label) in [(0, 3, "the"), (4, 7, "cat"), (8, 11, "sat"), (12, 14, "on")] {
    _ = text.add("words", start, end, label)
  }

  for (start, end, label) in [
    (0, 36, "all"),
    (4, 10, "twin"),
    (10, 36, "long"),
    (11, 12, "short"),
  ] {
    _ = text.add("notes", start, end, label)
  }

  note = text.add("notes", 4, 10, "note")
  (text, note)
}

test "queries cross from one tier to another" {
  (text, note) = sample()
  expect text.containing("words", note).is_empty()
  expect brief(text.inside("words", note)) == "4-7:cat"
  expect brief(text.overlapping("words", note)) == "4-7:cat 8-11:sat"
  expect brief(text.following("words", note)) == "12-14:on"
}

test "on its own tier, a span finds its twin but not itself" {
  (text, note) = sample()
  expect brief(text.containing("notes", note)) == "0-36:all 4-10:twin"
  expect brief(text.inside("notes", note)) == "4-10:twin"
  expect brief(text.overlapping("notes", note)) == "0-36:all 4-10:twin"
}

test "a limit keeps the nearest spans that follow, whatever their lengths" {
  (text, note) = sample()
  expect brief(text.following("notes", note)) == "10-36:long 11-12:short"
  expect brief(text.following("notes", note, limit: 1)) == "10-36:long"
  expect text.following("notes", note, limit: 0).is_empty()
}

test "a range finds the spans that share a token with it" {
  (text, _) = sample()
  expect brief(text.spans_in("words", 3, 9)) == "4-7:cat 8-11:sat"
  expect text.spans_in("words", 3, 4).is_empty()
  expect text.spans_in("words", 3, 99) fails :bad_range(3, 99)
}

test "a query needs a tier and a span that exist" {
  (first, note) = sample()
  var text = copy first
  expect text.inside("turns", note) fails :unknown_tier("turns")
  text.remove(note)
  expect text.following("words", note) fails :unknown_span(_)
}
