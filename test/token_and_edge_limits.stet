// Times the token edits and the moves of an edge on a long transcript, and panics if they're slower
// than README.md allows. The first argument is the number of words.

import tiers { Edge, Sequence, Span }
import ./timing { best_time, expect_within, word_count }

const word_size = 8

// Returns one turn of words, each of which has three syllables and a gap after it.
fn transcript(words: Int) -> Sequence<Char> {
  var text = Sequence.new(List.filled(words * word_size, 'a'))
  text.declare("turns", :disjoint)
  text.declare("words", :within("turns"))
  text.declare("syllables", :divides("words"))
  _ = text.add("turns", 0, text.tokens.size, "turn")
  for start in 0..text.tokens.size by word_size {
    _ = text.add("words", start, start + 6, "word")
    for at in start..start + 6 by 2 { _ = text.add("syllables", at, at + 2, "syllable") }
  }

  text
}

// Each of these edits changes the turn, which is over all of the words.
fn edit_the_end(edit text: Sequence<Char>) {
  for _ in 0..1000 {
    end = text.tokens.size
    text.insert_tokens(end, ['x', 'y'], :before)
    text.replace_tokens(end, end + 2, ['z'])
    text.delete_tokens(end, end + 1)

    // This gets a blank syllable, which the next line takes away.
    text.insert_tokens(end - 4, ['x'])
    text.delete_tokens(end - 4, end - 3)
  }
}

// Moves an edge there and back, and then does the same to its boundary, which no other span uses.
fn race_boundary(edit text: Sequence<Char>, span: Span, edge: Edge, target: Int) {
  origin = if edge == :start { span.start } else { span.end }
  by_edge = best_time(
    () => for _ in 0..1000 {
      text.move_edge(span.id, edge, target)
      text.move_edge(span.id, edge, origin)
    }
  )

  by_boundary = best_time(
    () => for _ in 0..1000 {
      text.move_boundary(origin, target)
      text.move_boundary(target, origin)
    }
  )

  expect_within("2,000 moves of the {edge.name} of a {span.label}", by_edge, by_boundary * 4)
}

fn main() {
  words = word_count()
  var short = transcript(100), long = transcript(words)

  // The long one's index is deeper. But to look at each span would take a thousand times as long.
  on_short = best_time(() => edit_the_end(edit short))
  on_long = best_time(() => edit_the_end(edit long))
  expect_within("5,000 edits at the end of {words} words", on_long, on_short * 10)

  // The limit is a second for 100,000 words.
  inserting = best_time(() => long.insert_tokens(0, ['x'], :after))
  replacing = best_time(() => { long.replace_tokens(0, 1, ['y', 'z']) })
  deleting = best_time(() => { long.delete_tokens(0, 2) })
  expect_within("inserting at the start", inserting, 10us * words)
  expect_within("replacing at the start", replacing, 10us * words)
  expect_within("deleting at the start", deleting, 10us * words)

  // The turn's start takes a word and a syllable along, and all of the others are under it too.
  (turn, word) = (long.spans("turns")[0], long.spans("words")[words / 2])
  race_boundary(edit long, turn, :start, 1)
  race_boundary(edit long, word, :end, word.end + 1)

  if long.spans("syllables") != transcript(words).spans("syllables") {
    panic("the edits didn't undo each other")
  }
}
