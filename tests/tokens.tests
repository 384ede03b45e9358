import tiers { Sequence, Side, Span }
import ./helpers { all_spans, brief, crosstalk, id_of, partly_marked }

fn ids(text: Sequence<Char>) -> List<Int> { all_spans(text).map(it => Int(it.id)) }

// Writes the tokens, and then each tier's spans.
fn picture(text: Sequence<Char>) -> List<Text> {
  [text.tokens.map(it => "{it}").join("")] + text.tiers().map(it => brief(text.spans(it.0)))
}

test "replacing by as many tokens moves nothing" {
  var text = partly_marked()
  expect text.replace_tokens(9, 10, ['o']).is_empty()
  expect text.tokens == "banana broad".char_list()
  expect all_spans(text) == all_spans(partly_marked())
}

test "a longer replacement keeps the boundaries inside it, and shifts the later ones" {
  var text = partly_marked()
  text.replace_tokens(0, 6, "bandanna".char_list())
  expect picture(text)
    == ["bandanna bread", "0-14:Ann", "0-8:banana 9-14:bread", "0-2:ba 2-4:NA 4-8:na 9-14:"]
  expect ids(text) == ids(partly_marked())
}

test "boundaries that a deletion brings together become one" {
  var text = partly_marked()
  text.delete_tokens(5, 9)
  expect picture(text)
    == ["bananead", "0-8:Ann", "0-5:banana 5-8:bread", "0-2:ba 2-4:NA 4-5:na 5-8:"]
  text.move_boundary(5, 6)
  expect picture(text)
    == ["bananead", "0-8:Ann", "0-6:banana 6-8:bread", "0-2:ba 2-4:NA 4-6:na 6-8:"]
  expect ids(text) == ids(partly_marked())
}

test "a span that would be left with no tokens blocks the edit, unless its removal is asked for" {
  var text = partly_marked()
  last_na = text.spans("syllables")[2]
  expect text.replace_tokens(0, 6, "bun".char_list()) fails :blocked(:collapse, named)
    and named == last_na
  expect text.tokens == partly_marked().tokens and all_spans(text) == all_spans(partly_marked())

  expect text.replace_tokens(0, 6, "bun".char_list(), remove_emptied: true) == [last_na]
  expect picture(text) == ["bun bread", "0-9:Ann", "0-3:banana 4-9:bread", "0-2:ba 2-3:NA 4-9:"]
  expect text.get(last_na.id) is none
}

test "deleting every token leaves just the tiers, and no id is used again" {
  var text = partly_marked()
  expect text.delete_tokens(0, 12) fails :blocked(:collapse, Span { label: "Ann", .. })

  lost = text.delete_tokens(0, 12, remove_emptied: true)
  expect brief(lost) == "0-12:Ann 0-6:banana 7-12:bread 0-2:ba 2-4:NA 4-6:na"
  expect text.tokens.is_empty() and all_spans(text).is_empty()
  expect text.tiers() == partly_marked().tiers()

  text.insert_tokens(0, "hi".char_list())
  turn = text.add("turns", 0, 2, "B")
  expect picture(text) == ["hi", "0-2:B", "", ""]
  expect ids(partly_marked()).all(it => it < Int(turn))
}

test "a blank span that's left with no tokens just goes" {
  var text = crosstalk()
  expect text.delete_tokens(3, 5, remove_emptied: each(false, true)).is_empty()
  expect picture(text) == ["01256789", "0-3:A 3-6:B", "0-3: 3-6:"]
}

test "a span with no label isn't blank unless its tier is a dividing one" {
  var text = crosstalk()
  aside = text.add("turns", 8, 10, "")
  expect text.delete_tokens(8, 10) fails :blocked(:collapse, named) and named.id == aside
  expect text.delete_tokens(8, 10, remove_emptied: true).map(it => it.id) == [aside]
}

test "the spans that are lost are ordered by tier, start, end and age" {
  var text = partly_marked()
  text.declare("notes", :overlapping)
  for (start, end, label) in [(8, 9, "late"), (7, 12, "long"), (7, 9, "old"), (7, 9, "new")] {
    _ = text.add("notes", start, end, label)
  }

  bread = id_of(text, "bread")
  expect text.delete_tokens(6, 12) fails :blocked(:collapse, named) and named.id == bread
  expect brief(text.delete_tokens(6, 12, remove_emptied: true))
    == "7-12:bread 7-9:old 7-9:new 7-12:long 8-9:late"
}

test "a range has to be one or more of the tokens" {
  var text = partly_marked()
  expect text.delete_tokens(4, 4) fails :bad_range(4, 4)
  expect text.delete_tokens(10, 13) fails :bad_range(10, 13)
  expect text.replace_tokens(4, 4, ['x']) fails :bad_range(4, 4)
  expect picture(text) == picture(partly_marked())
}

test "an insertion can go to the spans before it" {
  var text = partly_marked()
  text.insert_tokens(6, ['s'], :before)
  expect picture(text)
    == ["bananas bread", "0-13:Ann", "0-7:banana 8-13:bread", "0-2:ba 2-4:NA 4-7:na 8-13:"]
  expect ids(text) == ids(partly_marked())
}

test "an insertion can go to the spans after it" {
  var text = partly_marked()
  text.insert_tokens(7, "corn".char_list(), :after)
  expect picture(text)
    == ["banana cornbread", "0-16:Ann", "0-6:banana 7-16:bread", "0-2:ba 2-4:NA 4-6:na 7-16:"]
  expect ids(text) == ids(partly_marked())
}

test "by default an insertion only goes to the spans that straddle it" {
  var text = partly_marked()
  text.insert_tokens(6, ['s'])
  expect picture(text)
    == ["bananas bread", "0-13:Ann", "0-6:banana 8-13:bread", "0-2:ba 2-4:NA 4-6:na 8-13:"]
  expect ids(text) == ids(partly_marked())
}

test "tokens that are inserted between two dividing spans get a blank one" {
  var text = partly_marked()
  text.insert_tokens(2, "ha".char_list(), :neither)
  expect picture(text)
    == ["bahanana bread", "0-14:Ann", "0-8:banana 9-14:bread", "0-2:ba 2-4: 4-6:NA 6-8:na 9-14:"]

  blank = Int(text.spans("syllables")[1].id)
  expect ids(partly_marked()).all(it => it < blank)
  expect ids(text).filter(it => it != blank) == ids(partly_marked())
}

test "they get one on each of the dividing tiers below too, and on no other" {
  var text = partly_marked()
  text.declare("sounds", :divides("syllables"))
  text.declare("tones", :within("syllables"))
  text.declare("morphemes", :divides("words"))
  text.insert_tokens(2, "ha".char_list())
  expect picture(text)[4..] == ["0-2: 2-4: 4-6: 6-8: 9-14:", "", "0-8: 9-14:"]
}

test "an insertion can be at the end of one parent and inside another" {
  var text = crosstalk()
  text.insert_tokens(5, ['x', 'y'])
  expect picture(text) == ["01234xy56789", "0-5:A 3-10:B", "0-3: 3-5: 5-7: 7-10:"]
}

test "appending for neither side changes no span" {
  var text = partly_marked()
  text.insert_tokens(12, ['!'])
  expect text.tokens == "banana bread!".char_list()
  expect all_spans(text) == all_spans(partly_marked())
}

test "inserting no tokens changes nothing" {
  var text = partly_marked()
  text.insert_tokens(each(0..=12), [], each(Side.all))
  expect text.tokens == partly_marked().tokens and all_spans(text) == all_spans(partly_marked())
}

test "an insertion has to be within the sequence, even one of no tokens" {
  var text = partly_marked()
  tokens = each("x", "").char_list()
  expect text.insert_tokens(13, tokens) fails :bad_position(13)
  expect text.insert_tokens(-1, tokens) fails :bad_position(-1)
  expect picture(text) == picture(partly_marked())
}

test "a copy has the same ids, and its edits leave the original alone" {
  var original = Sequence<Text>.new(["I", "like", "NY"])
  original.declare("places", :disjoint)
  city = original.add("places", 2, 3, "city")
  var edited = copy original
  edited.replace_tokens(2, 3, ["New", "York"])

  expect edited.get(city) == Span { id: city, tier: "places", start: 2, end: 4, label: "city" }
  expect edited.tokens_of(city) == ["New", "York"]
  expect original.get(city) == Span { id: city, tier: "places", start: 2, end: 3, label: "city" }
  expect original.tokens_of(city) == ["NY"]
}
