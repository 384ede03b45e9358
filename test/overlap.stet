// Times calls on tiers that overlap heavily, and panics if they're slower than README.md allows.

import tiers { Sequence }

fn time_of<E>(work: fn() fails E) -> Duration fails E {
  started = Clock.monotonic()
  work()
  Clock.monotonic() - started
}

fn expect_within(what: Str, elapsed: Duration, limit: Duration) {
  Console.print("{what.pad_end(80)} {elapsed}, of {limit}")
  if elapsed > limit { panic("{what} is too slow") }
}

fn move_a_shared_boundary_far() {
  var text = Sequence.new(List.filled(2015, ()))
  text.declare("phrases", :overlapping)
  text.declare("words", :within("phrases"))
  for start in 10..2010 by 2 {
    _ = text.add("phrases", start, start + 2, "short")
    _ = text.add("words", start, start + 2, "word")
  }

  (short, words) = (text.spans("phrases"), text.spans("words"))
  for _ in 0..4000 { _ = text.add("phrases", 0, 2011, "long") }
  elapsed = time_of(() => text.move_boundary(2011, 5))
  expect_within("pulling 4,000 phrases off 1,000 words", elapsed, 2s)

  phrases = text.spans("phrases")
  if not phrases[..4000].all(it => it.start == 0 and it.end == 5) { panic("a long phrase stayed") }
  if phrases[4000..] != short or text.spans("words") != words { panic("a short span changed") }
}

fn main() { move_a_shared_boundary_far() }
