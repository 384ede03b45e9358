import json { Json }
import tiers { Rule, Sequence, Span }
import ./helpers { all_spans, letters }
import ./random_edits { run }

data Marks is Json { spans: List<Span> }

test "a caller's JSON record can hold spans" {
  var text = letters("banana bread")
  text.declare("words", :disjoint)
  (label, quoted) = each(
    ("banana", `"banana"`),
    ("", `""`),
    (`say "banana"`, `"say \"banana\""`),
    ("ba\nnana", `"ba\nnana"`),
  )
  _ = text.add("words", 0, 6, label)
  _ = text.add("words", 7, 12, "bread")

  written = json.encode(Marks { spans: text.spans("words") })
  first = `{"id":1,"tier":"words","start":0,"end":6,"label":` + quoted + `}`
  second = `{"id":2,"tier":"words","start":7,"end":12,"label":"bread"}`
  expect written == `{"spans":[` + first + "," + second + `]}`

  spans = json.decode<Marks>(written).spans
  expect spans == text.spans("words")
  expect "{spans[1]}" == `words "bread" at 7..12`
}

data Declared is Json { tiers: List<(Text, Rule)> }

test "a caller's JSON record can hold the tiers, with every kind of rule" {
  var text = letters("")
  text.declare("notes", :overlapping)
  text.declare("turns", :disjoint)
  text.declare("words", :within("turns"))
  text.declare("tones", :overlapping_within("words"))
  text.declare("syllables", :divides("words"))

  written = json.encode(Declared { tiers: text.tiers() })
  expect written
    == `{"tiers":[["notes","overlapping"],["turns","disjoint"],["words",{"within":"turns"}],`
      + `["tones",{"overlapping_within":"words"}],["syllables",{"divides":"words"}]]}`
  expect json.decode<Declared>(written).tiers == text.tiers()
}

// Returns all that's kept of the spans when a sequence is rebuilt.
fn without_ids(text: Sequence<()>) -> List<(Text, Int, Int, Text)> {
  all_spans(text).map(it => (it.tier, it.start, it.end, it.label))
}

test "a sequence can be rebuilt from its tiers and spans" (seed: u32) {
  original = run(seed, each(0, 4)).text
  var text = Sequence.new(original.tokens)

  // The tiers can all be declared first, or each just before its spans.
  declares_first = each(true, false)
  if declares_first {
    for (name, rule) in original.tiers() { text.declare(name, rule) }
  }

  for (name, rule) in original.tiers() {
    if not declares_first { text.declare(name, rule) }
    for span in original.spans(name) { _ = text.add(name, span.start, span.end, span.label) }
  }

  expect without_ids(text) == without_ids(original)
}

// All that README.md says to write out.
data Saved is Json { tokens: List<Text>, tiers: List<(Text, Rule)>, spans: List<Span> }

test "all that a sequence is rebuilt from can be saved as JSON" (seed: u32, label: Text) {
  var text = run(seed, 0).text
  for span in text.spans("t0") { text.relabel(span.id, label) }
  saved = Saved { tokens: text.tokens.map(_ => label), tiers: text.tiers(), spans: all_spans(text) }

  expect json.decode<Saved>(json.encode(saved)) == saved
}
