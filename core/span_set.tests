type Small = Int where 0 <= it <= 3

// These are on both sides of the limits of the first bands.
const lengths: List<Size> = [1, 2, 15, 16, 17, 255, 256, 257, 5000]

type Position = Int where 0 <= it <= 300
type Step = put(Small, Small, Position, u8) | remove(Small) | search(Small, Position, Position)

test "a search agrees with a scan of a plain list" (steps: List<Step>) {
  var spans = SpanSet.new(), model = List<Extent>()
  for step in steps {
    match step {
      :put(id, tier, start, pick) => {
        end = start + lengths[Int(pick) % lengths.size]
        extent = Extent { id: SpanId(id), tier: tier % 2, start, end }
        spans.put(extent, "")
        model.retain(other => other.id != extent.id)
        model.push(extent)
      }
      :remove(id) => {
        spans.remove(SpanId(id))
        model.retain(other => other.id != SpanId(id))
      }
      :search(tier, start, end) => {
        found = spans.overlapping(tier % 2, start, end)
        expected = model.filter(it => it.tier == tier % 2 and it.start < end and it.end > start)
        expect found.sorted_by(it => Int(it.id)) == expected.sorted_by(it => Int(it.id))
      }
    }
  }
}

test "a search of several stretches finds each span once, in the order that a search of one does" (
  placed: List<(Position, u8)>,
  stretches: List<(Position, Position)>,
) {
  var spans = SpanSet.new()
  for id, (start, pick) in placed {
    end = start + lengths[Int(pick) % lengths.size]
    spans.put(Extent { id: SpanId(id), tier: 0, start, end }, "")
  }

  found = spans.near(0, stretches.map(it => Stretch { start: it.0, end: it.1 }))
  expect Set.of(found).size == found.size
  for (start, end) in stretches {
    expect found.filter(it => it.start < end and start < it.end) == spans.overlapping(0, start, end)
  }
}

test "a span is found from its first and last tokens, and not from those beside it" {
  extent = Extent { id: SpanId(0), tier: 0, start: 10, end: 10 + lengths[each(0..lengths.size)] }
  var spans = SpanSet.new()
  spans.put(extent, "")
  expect spans.overlapping(0, 10, 11) == [extent]
  expect spans.overlapping(0, extent.end - 1, extent.end) == [extent]
  expect spans.overlapping(0, 9, 10).is_empty()
  expect spans.overlapping(0, extent.end, extent.end + 1).is_empty()
}

test "the longest possible span has a band" {
  extent = Extent { id: SpanId(0), tier: 0, start: 0, end: 1 << 56 }
  var spans = SpanSet.new()
  spans.put(extent, "")
  expect spans.overlapping(0, extent.end - 1, extent.end) == [extent]
}
