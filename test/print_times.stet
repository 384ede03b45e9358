// Annotates a long text, and prints how long each kind of edit and query takes. The first argument
// is the number of words. It panics if a count is wrong, but sets no limit on a time.

import tiers { Sequence, SpanId }
import ./timing { time_of, word_count }

const word_size = 8
const turn_size = 20 * word_size

fn print_time<E>(what: Str, calls: Int, work: fn() fails E) fails E {
  elapsed = time_of(work)
  Console.print("{what.pad_end(44)} {elapsed.ms()} ms, {elapsed.micros() * 1000 / calls} ns each")
}

fn expect_count(actual: Int, expected: Int) {
  if actual != expected { panic("counted {actual} and not {expected}") }
}

fn main() {
  count = word_count()
  size = count * word_size
  var text = Sequence.new(List.filled(size, ())), words = List<SpanId>()
  text.declare("turns", :disjoint)
  text.declare("words", :within("turns"))
  text.declare("notes", :overlapping)
  first_turn = text.add("turns", 0, size, "all")
  _ = text.add("notes", 0, size, "a long note among short ones")

  // A stride that's prime to the count visits each word once, in a scattered order.
  print_time(
    "add words out of order",
    count,
    () => for i in 0..count {
      start = i * 7919 % count * word_size
      words.push(text.add("words", start, start + 6, "word"))
    },
  )

  print_time(
    "add notes that overlap",
    count,
    () => for i in 1..count {
      _ = text.add("notes", (i - 1) * word_size + 1, i * word_size + 5, "note")
    },
  )

  print_time("declare a dividing tier", 1, () => text.declare("syllables", :divides("words")))
  print_time(
    "add syllables",
    count,
    () => for i in 0..count {
      _ = text.add("syllables", i * word_size, i * word_size + 2, "syllable")
    },
  )

  // Each of these splits a turn that has most of the words under it.
  turns = size.ceil_div(turn_size)
  print_time("split one turn into many", turns, () => {
    var rest = first_turn
    for position in turn_size..size by turn_size { rest = text.split(rest, position) }
  })

  print_time(
    "move each word's end",
    count,
    () => for i in 0..count { text.move_boundary(i * word_size + 6, i * word_size + 7) },
  )

  print_time(
    "query across tiers",
    4 * count,
    () => for word in words {
      expect_count(text.containing("turns", word).size, 1)
      expect_count(text.inside("syllables", word).size, 2)
      expect_count(text.overlapping("notes", word).count(it => it.label != "note"), 1)
      expect_count(text.following("words", word, limit: 1).count(it => it.label != "word"), 0)
    },
  )

  print_time(
    "join the turns again",
    turns,
    () => for turn in text.following("turns", first_turn) { text.join(first_turn, turn.id, "all") },
  )

  print_time("list the syllables", 1, () => expect_count(text.spans("syllables").size, 2 * count))
  print_time("remove the turn with its children", 1, () => text.remove_with_children(first_turn))
  expect_count(text.spans("syllables").size, 0)
}
