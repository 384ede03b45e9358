// Times calls on tiers that overlap heavily, and panics if they're slower than README.md allows.

import tiers { Refusal, Rule, Sequence, Span }
import ./timing { best_of_five, expect_within, time_of }

// A scene has a heap of this many long phrases in one topic, and as many short words.
const count = 4000

const words_start = count + 10
const words_end = words_start + 2 * count
const size = words_end + count + 10

// Which edges the long phrases share with their topic, and where they lie.
table Heap   | shares_start: Bool | shares_end: Bool | end: Int {
  identical  | true               | true             | size - 5
  same_start | true               | false            | size - 5
  same_end   | false              | true             | size - 5
  staggered  | false              | false            | size - 5
  beside     | false              | true             | words_start
}

// What else is there, besides the long phrases and the short words.
type Extra =
  | nothing        // The words depend on the heap if they're under it, so moves may be refused.
  | short_phrases  // Each word has a phrase of its own.
  | long_words     // The words overlap heavily too, and one phrase is over everything.

// Each is made on the last of the long phrases, on their boundary or on the topics.
type Call =
  | nudge_boundary
  | move_end_boundary_far
  | move_start_boundary_far
  | move_end_of_phrase
  | move_end_of_topic
  | move_start_of_topic
  | split_phrase
  | split_topic
  | join_phrases
  | relabel_phrase
  | add_phrase
  | remove_phrase
  | remove_phrase_with_children
  | remove_topics
  | remove_topics_with_children

fn scene(heap: Heap, rule: Rule, extra: Extra) -> Sequence<()> {
  var text = Sequence.new(List.filled(size, ()))
  text.declare("topics", :overlapping)
  text.declare("phrases", :overlapping_within("topics"))
  text.declare("words", rule)
  _ = text.add("topics", 0, size, "everything")
  _ = text.add("topics", 1, heap.end, "heap")

  // This isn't in the heap's topic, so it holds back the words of a heap that ends where it does.
  _ = text.add("phrases", 0, words_start, "preamble")
  scaffold = text.add("phrases", words_start, words_end, "scaffold")
  for start in words_start..words_end by 2 {
    _ = text.add("words", start, start + 2, "word")
    if extra == :short_phrases { _ = text.add("phrases", start, start + 2, "short") }
  }

  if extra == :long_words {
    _ = text.add("phrases", 0, size, "everything")
    for i in 0..count { _ = text.add("words", 1 + i, heap.end + i % 2, "long") }
  }

  for i in 0..count {
    start = if heap.shares_start { 1 } else { 1 + i }
    end = if heap.shares_end { heap.end } else { heap.end - count + 1 + i }
    _ = text.add("phrases", start, end, "long")
  }

  if heap != :beside { text.remove(scaffold) }
  text
}

fn perform(edit text: Sequence<()>, call: Call, topic: Span, long: [Span]) fails Refusal {
  phrase = long[count - 1]
  far = if topic.end == words_start { words_end } else { words_start }
  middle = (phrase.start + phrase.end) / 2
  match call {
    :nudge_boundary => text.move_boundary(topic.end, topic.end - 1)
    :move_end_boundary_far => text.move_boundary(topic.end, far)
    :move_start_boundary_far => text.move_boundary(topic.start, words_end)
    :move_end_of_phrase => text.move_edge(phrase.id, :end, far)
    :move_end_of_topic => text.move_edge(topic.id, :end, far)
    :move_start_of_topic => text.move_edge(topic.id, :start, words_end)
    :split_phrase => _ = text.split(phrase.id, middle)
    :split_topic => _ = text.split(topic.id, middle)
    :join_phrases => text.join(phrase.id, long[0].id, "joined")
    :relabel_phrase => text.relabel(phrase.id, "new")
    :add_phrase => _ = text.add("phrases", topic.start, topic.end, "new")
    :remove_phrase => text.remove(phrase.id)
    :remove_phrase_with_children => text.remove_with_children(phrase.id)
    :remove_topics => for span in reverse text.spans("topics") { text.remove(span.id) }
    :remove_topics_with_children => for span in text.spans("topics") {
      text.remove_with_children(span.id)
    }
  }
}

// Gives each run its own copy, and leaves the copying out of the time.
fn best_on_copies<E>(text: Sequence<()>, work: fn(edit Sequence<()>) fails E) -> Duration fails E {
  best_of_five(() => {
    var fresh = copy text
    time_of(() => work(edit fresh))
  })
}

// A call may look at each span a few times, and may change it. To look at the long phrases or at
// the words once for each of the others would take many times the limit.
fn try_every_call(heap: Heap, rule: Rule, extra: Extra) {
  text = scene(heap, rule, extra)
  (topic, long) = (text.spans("topics")[1], text.spans("phrases").filter(it => it.label == "long"))
  listing =
    best_on_copies(text, edited => for (name, _) in edited.tiers() { _ = edited.spans(name) })
  for call in Call.all {
    elapsed = best_on_copies(
      text,
      edited => perform(edit edited, call, topic, long) catch :blocked(_, _) {},
    )
    expect_within("{heap}, {rule}, {extra}: {call}", elapsed, listing * 100)
  }
}

fn move_a_shared_boundary_far() {
  var text = Sequence.new(List.filled(2015, ()))
  text.declare("phrases", :overlapping)
  text.declare("words", :within("phrases"))
  for start in 10..2010 by 2 {
    _ = text.add("phrases", start, start + 2, "short")
    _ = text.add("words", start, start + 2, "word")
  }

  (short, words) = (text.spans("phrases"), text.spans("words"))
  for _ in 0..4000 { _ = text.add("phrases", 0, 2011, "long") }
  elapsed = time_of(() => text.move_boundary(2011, 5))
  expect_within("pulling 4,000 phrases off 1,000 words", elapsed, 2s)

  phrases = text.spans("phrases")
  if not phrases[..4000].all(it => it.start == 0 and it.end == 5) { panic("a long phrase stayed") }
  if phrases[4000..] != short or text.spans("words") != words { panic("a short span changed") }
}

fn remove_windows_in_order() {
  var text = Sequence.new(List.filled(6000, ()))
  text.declare("windows", :overlapping)
  for name in ["beats", "bars"] { text.declare(name, :divides("windows")) }
  windows = List.filled_by(5000, start => text.add("windows", start, start + 1000, "window"))
  expect_sizes(text, [5000, 5999, 5999])
  elapsed = time_of(() => {
    text.remove(windows[0])
    expect_sizes(text, [4999, 5998, 5998])
    for window in windows[1..] { text.remove(window) }
  })

  expect_within("removing 5,000 windows", elapsed, 3s)
  expect_sizes(text, [0, 0, 0])
}

fn remove_one_of_many_topics() {
  var text = Sequence.new(List.filled(80_000, ()))
  text.declare("topics", :overlapping)
  text.declare("words", :within("topics"))
  first = text.add("topics", 0, 80_000, "topic")
  for start in 0..80_000 { _ = text.add("words", start, start + 1, "word") }
  for _ in 1..1000 { _ = text.add("topics", 0, 80_000, "topic") }
  elapsed = best_on_copies(text, edited => edited.remove_with_children(first))
  expect_within("removing one of 1,000 topics over 80,000 words", elapsed, 30ms)

  text.remove_with_children(first)
  expect_sizes(text, [999, 80_000])
}

fn expect_sizes(text: Sequence<()>, expected: [Int]) {
  sizes: List<Int> = text.tiers().map(it => text.spans(it.0).size)
  if sizes != expected { panic("the tiers have {sizes} spans, and not {expected}") }
}

fn main() {
  for heap in Heap.all {
    for rule in [Rule.within("phrases"), :divides("phrases")] {
      try_every_call(heap, rule, :nothing)
      try_every_call(heap, rule, :short_phrases)
    }

    try_every_call(heap, :overlapping_within("phrases"), :long_words)
  }

  move_a_shared_boundary_far()
  remove_windows_in_order()
  remove_one_of_many_topics()
}
