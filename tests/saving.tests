import json { Json }
import tiers { Rule, Span }
import ./helpers { letters }

data Marks is Json { spans: List<Span> }

test "a caller's JSON record can hold spans" {
  var text = letters("banana bread")
  text.declare("words", :disjoint)
  (label, quoted) = each(
    ("banana", `"banana"`),
    ("", `""`),
    (`say "banana"`, `"say \"banana\""`),
    ("ba\nnana", `"ba\nnana"`),
  )
  _ = text.add("words", 0, 6, label)
  _ = text.add("words", 7, 12, "bread")

  written = json.encode(Marks { spans: text.spans("words") })
  first = `{"id":1,"tier":"words","start":0,"end":6,"label":` + quoted + `}`
  second = `{"id":2,"tier":"words","start":7,"end":12,"label":"bread"}`
  expect written == `{"spans":[` + first + "," + second + `]}`

  spans = json.decode<Marks>(written).spans
  expect spans == text.spans("words")
  expect "{spans[1]}" == `words "bread" at 7..12`
}

data Declared is Json { tiers: List<(Text, Rule)> }

test "a caller's JSON record can hold the tiers, with every kind of rule" {
  var text = letters("")
  text.declare("notes", :overlapping)
  text.declare("turns", :disjoint)
  text.declare("words", :within("turns"))
  text.declare("tones", :overlapping_within("words"))
  text.declare("syllables", :divides("words"))

  written = json.encode(Declared { tiers: text.tiers() })
  expect written
    == `{"tiers":[["notes","overlapping"],["turns","disjoint"],["words",{"within":"turns"}],`
      + `["tones",{"overlapping_within":"words"}],["syllables",{"divides":"words"}]]}`
  expect json.decode<Declared>(written).tiers == text.tiers()
}
