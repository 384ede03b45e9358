import tiers { Rule, Sequence, Span }
import ./helpers { all_spans, brief, id_of, letters }

fn sample(word_rule: Rule = :disjoint) -> Sequence<Char> {
  var text = letters("banana bread")
  text.declare("words", word_rule)
  text.declare("syllables", :divides("words"))
  text.declare("phones", :divides("syllables"))
  _ = text.add("words", 0, 6, "banana")
  text
}

test "a new parent is covered by a blank span on each tier that divides it" {
  text = sample()
  expect brief(text.spans(each("syllables", "phones"))) == "0-6:"
}

test "a dividing tier that's declared late covers the parents that are there" {
  var text = sample(:overlapping)
  _ = text.add("words", 4, 8, "na b")
  _ = text.add("words", 10, 12, "ad")
  text.declare("morphs", :divides("words"))
  expect brief(text.spans("morphs")) == "0-4: 4-6: 6-8: 10-12:"
}

test "a span that's added takes the place of what's blank" {
  var text = sample()
  middle = text.add("syllables", 2, 4, "na")
  expect brief(text.spans("syllables")) == "0-2: 2-4:na 4-6:"
  expect brief(text.spans("phones")) == "0-2: 2-4: 4-6:"

  text.relabel(middle, "")
  _ = text.add("syllables", 1, 6, "anana")
  expect brief(text.spans("syllables")) == "0-1: 1-6:anana"
}

test "a labeled span doesn't give way, on the same tier or below" {
  var text = sample()
  _ = text.add("syllables", 0, 2, "ba")
  _ = text.add("phones", 3, 5, "an")
  expect text.add("syllables", 1, 6, "x") fails :blocked(:overlap, Span { label: "ba", .. })
  expect text.add("syllables", 2, 4, "x") fails :blocked(:child, Span { label: "an", .. })
  expect brief(text.spans("syllables")) == "0-2:ba 2-6:"
}

test "a dividing span stays within one parent" {
  var text = sample()
  _ = text.add("words", 6, 9, " br")
  expect text.add("syllables", 5, 7, "x") fails :blocked(:parent, Span { label: "banana", .. })
  expect text.add("syllables", 9, 12, "x") fails :no_parent("words")
}

test "removing a dividing span would leave a gap in its parent" {
  var text = sample()
  id = text.add("syllables", 0, 2, "ba")
  expect text.remove(id) fails :blocked(:gap, Span { label: "banana", .. })
  expect text.remove_with_children(id) fails :blocked(:gap, Span { label: "banana", .. })
}

test "blank spans go with their parent, but labeled ones have to be asked for" {
  var text = sample()
  text.remove(text.add("words", 7, 12, "bread"))
  expect brief(text.spans("phones")) == "0-6:"

  _ = text.add("phones", 0, 1, "b")
  word = id_of(text, "banana")
  expect text.remove(word) fails :blocked(:child, Span { label: "b", .. })
  text.remove_with_children(word)
  expect text.spans("syllables").is_empty() and text.spans("phones").is_empty()
}

test "each of two overlapping parents is divided exactly" {
  var text = sample(:overlapping)
  _ = text.add("syllables", 0, 2, "ba")
  expect text.add("words", 1, 8, "x") fails :blocked(:child, Span { label: "ba", .. })

  _ = text.add("words", 4, 8, "na b")
  expect brief(text.spans("syllables")) == "0-2:ba 2-4: 4-6: 6-8:"
  expect text.add("syllables", 2, 6, "nana") fails :blocked(:parent, Span { label: "na b", .. })
}

test "a blank span blocks a join or a move as any span does, and keeps its id when it moves" {
  var text = letters(".".repeat(20))
  text.declare("words", :disjoint)
  text.declare("syllables", :divides("words"))
  _ = text.add("words", 0, 6, "banana")
  (ba, na) = (text.add("syllables", 0, 2, "ba"), text.add("syllables", 4, 6, "na"))
  before = copy text
  blank = text.spans("syllables")[1]
  expect brief([blank]) == "2-4:"
  expect text.join(ba, na, "bana") fails :blocked(:overlap, named) and named == blank
  expect text.move_boundary(2, 4) fails :blocked(:collapse, named) and named == blank
  expect all_spans(text) == all_spans(before)

  text.move_boundary(2, 3)
  expect brief(text.spans("syllables")) == "0-3:ba 3-4: 4-6:na"
  expect text.spans("syllables").map(it => it.id) == [ba, blank.id, na]
}

// Returns two turns that overlap, and the three beats that divide them, of which one is "clap".
fn clapping(clap_start: Int, clap_end: Int) -> Sequence<Char> {
  var text = letters(".".repeat(20))
  text.declare("turns", :overlapping)
  text.declare("beats", :divides("turns"))
  _ = text.add("turns", 0, 5, "Ann")
  _ = text.add("turns", 3, 8, "Bo")
  text.relabel(text.spans_in("beats", clap_start, clap_end)[0].id, "clap")
  text
}

test "a labeled child doesn't block a removal if it has another parent" {
  var text = clapping(3, 5)
  text.remove(id_of(text, "Ann"))
  expect brief(all_spans(text)) == "3-8:Bo 3-5:clap 5-8:"
}

test "the blank spans that a removal leaves to another parent aren't merged" {
  var text = clapping(0, 3)
  ann = id_of(text, "Ann")
  expect text.remove(ann) fails :blocked(:child, Span { label: "clap", .. })
  expect all_spans(text) == all_spans(clapping(0, 3))

  text.remove_with_children(ann)
  expect brief(all_spans(text)) == "3-8:Bo 3-5: 5-8:"
}
