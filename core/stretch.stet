// The parts of the sequence that a search looks at.

// The tokens from `start` up to but not including `end`. A search of it finds the spans that start
// before `end` and end after `start`.
//
// That's still of use when it has no tokens. If it ends where it starts, the search finds the spans
// that straddle that position. If it runs backwards, it finds those that straddle both positions.
pub data Stretch { start: Size, end: Size }

pub fn Stretch.has_tokens(self) -> Bool { @start < @end }

pub spec fn Stretch.has(self, token: Int) -> Bool { @start <= token < @end }

// Returns the stretch from the earlier start to the later end.
fn Stretch.merged_with(self, other: Stretch) -> Stretch {
  Stretch { start: min(@start, other.start), end: max(@end, other.end) }
}

// Puts stretches in order, and makes one of any that are less than `distance` apart.
pub fn merge_close(stretches: [Stretch], distance: Size) -> List<Stretch> {
  claim every it in stretches {
    result.any(wide => wide.start <= it.start and it.end <= wide.end)
  }

  in_order = stretches.sorted_by(it => it.start)
  var merged = List<Stretch>()
  for at, stretch in in_order {
    invariant every it in in_order[..at] {
      merged.any(wide => wide.start <= it.start and it.end <= wide.end)
    }

    if merged.last() is some(last) and stretch.start - last.end < distance {
      merged[merged.size - 1] = last.merged_with(stretch)
    } else {
      merged.push(stretch)
    }
  }

  merged
}

// Returns stretches with the same tokens, in the same order. Where several in a row overlap or
// touch, each is cut down to what it adds to those before it. All that are returned have tokens.
pub fn without_repeats(stretches: [Stretch]) -> List<Stretch> {
  claim every it in result { it.has_tokens() }
  claim every token: Size {
    result.any(it => it.has(token)) == stretches.any(it => it.has(token))
  }

  // `run` is all that the latest row of overlapping stretches has covered.
  var parts = List<Stretch>(), run = Stretch { start: 0, end: 0 }
  for stretch in stretches {
    invariant every token: Size {
      if run.has(token) { parts.any(it => it.has(token)) }
    }

    if not stretch.has_tokens() { continue }
    if stretch.end < run.start or run.end < stretch.start {
      parts.push(stretch)
      run = stretch
    } else {
      if stretch.start < run.start { parts.push(Stretch { start: stretch.start, end: run.start }) }
      if run.end < stretch.end { parts.push(Stretch { start: run.end, end: stretch.end }) }
      run = run.merged_with(stretch)
    }
  }

  parts
}
