// Marks up a line of dialogue, edits it, and draws the tiers after each step.

import tiers { Sequence }

// Draws each token three columns wide, and each span as a bracket that holds what fits of its
// label.
fn draw(title: Str, text: Sequence<Char>) {
  Console.print("\n{title}")
  Console.print("{" ".repeat(10)}{text.tokens.map(it => " {it} ").join("")}".trim_end())
  for (tier, _) in text.tiers() {
    var row = tier.pad_end(10)
    for span in text.spans(tier) {
      width = 3 * (span.end - span.start) - 2
      row = row.pad_end(10 + 3 * span.start)
      row.add("[{span.label.first_bytes(width).pad_end(width, '-')}]")
    }

    Console.print(row)
  }
}

fn main() {
  var text = Sequence.new("a banana yes please".char_list())
  text.declare("turns", :disjoint)
  text.declare("words", :within("turns"))
  text.declare("syllables", :divides("words"))

  turn = text.add("turns", 0, 19, "Ann")
  _ = text.add("words", 0, 1, "a")
  banana = text.add("words", 2, 8, "banana")
  _ = text.add("words", 9, 12, "yes")
  _ = text.add("words", 13, 19, "please")
  ba = text.add("syllables", 2, 4, "ba")
  stressed = text.add("syllables", 4, 6, "NA")
  na = text.add("syllables", 6, 8, "na")
  draw("Syllables that aren't marked yet are blank.", text)

  reply = text.split(turn, 9)
  text.relabel(reply, "Bo")
  text.move_boundary(8, 9)
  draw("Bo takes over, and the end of \"banana\" moves on both of its tiers.", text)

  second_half = text.split(banana, 5)
  draw("Splitting the word splits the syllable that straddles the cut.", text)

  text.join(banana, second_half, "banana")
  text.join(stressed, text.following("syllables", stressed, limit: 1)[0].id, "NA")
  draw("Both are joined again.", text)

  Console.print("")
  for span in text.containing("turns", stressed) { Console.print("\"NA\" is in {span}") }
  for span in text.inside("words", reply) { Console.print("Bo says {span}") }
  text.join(ba, na, "bana") catch refusal { Console.print("Refused: {refusal}") }
}
