// What the timed scripts share.

pub fn time_of<E>(work: fn() fails E) -> Duration fails E {
  started = Clock.monotonic()
  work()
  Clock.monotonic() - started
}

// Returns the least of five measurements, since a busy machine can hold up any one of them.
pub fn best_of_five<E>(measure: fn() -> Duration fails E) -> Duration fails E {
  var best = 1h
  for _ in 0..5 { best = min(best, measure()) }
  best
}

pub fn best_time<E>(work: fn() fails E) -> Duration fails E { best_of_five(() => time_of(work)) }

pub fn expect_within(what: Str, elapsed: Duration, limit: Duration) {
  Console.print("{what.pad_end(84)} {elapsed}, of {limit}")
  if elapsed > limit { panic("{what} is too slow") }
}

// Returns the number of words to try, which is the script's first argument if it has one.
pub fn word_count() -> Int {
  if Env.args() is [arg] { arg.to_int() else panic("not a number") } else { 100_000 }
}
